// Everything that takes time to work out, gathered so that it's all about the same register.
import ./figures
import ./losses { is_reserve }
import ./odds { Chance }
import ./precautions
import ./register { Register }
import ./risk { Risk }
import ./spread { Spread }

// The `bare` figures are those with no precautions taken.
pub data Forecast {
  register: Register,
  confidence: Chance,
  spread: Spread,
  totals: List<Size>,
  worst: Size,
  reserve: Size,
  bare_spread: Spread,
  bare_reserve: Size,
}

export fn work_out(register: Register, confidence: Chance) -> Forecast {
  claim is_reserve(result.reserve, register.groups(), confidence)
  claim result.reserve == register.reserve(confidence)

  found = register.losses()
  bare = precautions.with_none_taken(register).losses()
  Forecast {
    register,
    confidence,
    totals: found.possible_totals(),
    worst: found.worst(),
    reserve: found.reserve(confidence),
    bare_reserve: bare.reserve(confidence),
    spread: found.spread(),
    bare_spread: bare.spread(),
  }
}

pub fn Forecast.has_precautions(self) -> Bool { @register.risks.any(it => it.precaution.is_taken) }

// The chance of a total from `low` to `high`. It's 0% or 100% only if that's exactly so.
pub fn Forecast.chance_text(self, low: Size, high: Size, places: Size = 1) -> Text {
  inside =
    @totals.partition_point(total => total <= high) - @totals.partition_point(total => total < low)
  if inside <= 0 { return "0%" }
  if inside == @totals.size { return "100%" }
  figures.likelihood(@spread.chance_between(low, high), places: places)
}

// How much lower the reserve is with a risk's precaution than without it, while the others stay as
// they are. `reserve` is the register's own, which is one of those two.
export fn reserve_cut(register: Register, confidence: Chance, reserve: Size, risk: Risk) -> Int {
  other = precautions.toggled(register, risk.id).reserve(confidence)
  if risk.precaution.is_taken { other - reserve } else { reserve - other }
}
