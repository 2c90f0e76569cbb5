// The figures that the page keeps. They take time to work out, so the register may have changed
// since. Each type here holds its figures with what they're true of, and no other file can part
// them.
import ./forecast { Forecast, is_cut, reserve_cut, work_out }
import ./odds { Chance }
import ./register { Register }
import ./rounding { Rounding }

part proofs/findings

pub type Findings { pub readonly forecast: Forecast }
  claim @forecast.is_true_of(@forecast.register, @forecast.confidence, @forecast.rounding)

pub fn Findings.new(register: Register, confidence: Chance, rounding: Rounding) -> Findings {
  claim result.are_current(register, confidence, rounding)

  Findings { forecast: work_out(register, confidence, rounding) }
}

pub fn Findings.are_current(
  self,
  register: Register,
  confidence: Chance,
  rounding: Rounding,
) -> Bool {
  claim result == @forecast.is_true_of(register, confidence, rounding)

  proof equal_registers_have_equal_groups(@forecast.register, register)
  proof equal_registers_ask_alike(@forecast.register, register, confidence, rounding)
  proof equal_registers_have_equal_bare_groups(@forecast.register, register)
  proof equal_registers_ask_alike_when_bare(
    @forecast.register, register, @forecast.bare_reserve, confidence, rounding,
  )
  @forecast.register == register
    and @forecast.confidence == confidence
    and @forecast.rounding == rounding
}

// How far each precaution cuts the reserve, by its risk's id. They're added one at a time.
pub type Cuts {
  register: Register,
  confidence: Chance,
  rounding: Rounding,
  reserve: Size,
  by_id: Map<Size, Int>,
}
  claim @register.asks_for(@reserve, @confidence, @rounding)
  claim every risk in @register.risks {
    if @by_id.get(risk.id) is some(cut) {
      cut >= 0 and is_cut(cut, @register, @confidence, @rounding, @reserve, risk)
    }
  }

pub fn Cuts.new(findings: Findings) -> Cuts {
  found = findings.forecast
  Cuts {
    register: found.register,
    confidence: found.confidence,
    rounding: found.rounding,
    reserve: found.reserve,
    by_id: Map(),
  }
}

pub fn Cuts.with_one_for(self, id: Size) -> Cuts {
  claim result.register == @register
    and result.confidence == @confidence
    and result.rounding == @rounding
  claim result.by_id.has(id) and every known, _ in @by_id { result.by_id.has(known) }

  risk = @register.risks.first_where(it => it.id == id) else panic("the register has this risk")
  prove every other in @register.risks { other.id != id or other == risk }
  var by_id = copy @by_id
  by_id[id] = reserve_cut(@register, @confidence, @rounding, @reserve, risk)
  Cuts { ..copy self, by_id }
}

// Returns no cuts at all if they're those of another register, confidence or rounding.
pub fn Cuts.current(
  self,
  register: Register,
  confidence: Chance,
  rounding: Rounding,
) -> Map<Size, Int> {
  claim result.is_empty() or register.asks_for(@reserve, confidence, rounding)
  claim every risk in register.risks {
    if result.get(risk.id) is some(cut) {
      cut >= 0 and is_cut(cut, register, confidence, rounding, @reserve, risk)
    }
  } by {
    equal_registers_toggle_alike(@register, register, risk.id, confidence, rounding)
  }

  claim if register == @register and confidence == @confidence and rounding == @rounding {
    result == @by_id
  }

  if @register != register or @confidence != confidence or @rounding != rounding { return Map() }
  proof equal_registers_ask_alike(@register, register, confidence, rounding)
  @by_id
}
