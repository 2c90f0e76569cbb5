// What precautions cost, and what they save on average.
import ./averages { average_of, average_unit }
import ./register { Register }
import ./risk { Risk }

// `saving` is the fall in the average loss, and `gain` is what's left of that after the price.
pub data Appraisal { saving: Int, gain: Int }

pub type Verdict = pays | breaks_even | loses

pub fn verdict(gain: Int) -> Verdict {
  if gain > 0 { :pays } else if gain == 0 { :breaks_even } else { :loses }
}

pub fn total_price(register: Register) -> Int {
  register.risks.sum(it => if it.precaution.is_taken { it.precaution.price else 0 } else { 0 })
}

// Returns none until the row has all the figures that a verdict needs.
pub fn appraise(register: Register, risk: Risk) -> Appraisal? {
  claim (result is not none) == (risk.is_complete() and risk.precaution.price is not none)
  claim if result is some(appraisal) { appraisal.saving >= 0 }

  if not risk.is_complete() { return none }
  price = try risk.precaution.price
  saving = average_of(register, risk.taking(false).threat())
    - average_of(register, risk.taking(true).threat())
  Appraisal { saving, gain: saving - price * average_unit }
}

fn verdict_on(register: Register, risk: Risk) -> Verdict? {
  appraise(register, risk).map(appraisal => verdict(appraisal.gain))
}

// The register as it would be with one risk's precaution switched the other way.
pub fn toggled(register: Register, id: Size) -> Register {
  risks =
    register.risks.map(it => if it.id == id { it.taking(not it.precaution.is_taken) } else { it })
  Register { ..register, risks }
}

pub fn with_none_taken(register: Register) -> Register {
  Register { ..register, risks: register.risks.map(it => it.taking(false)) }
}

pub fn with_paying_ones_taken(register: Register) -> Register {
  risks = register.risks.map(it => it.taking(verdict_on(register, it) == :pays))
  Register { ..register, risks }
}
