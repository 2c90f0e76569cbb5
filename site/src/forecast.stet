// Everything that takes time to work out, gathered so that it's all about the same register.
import ./averages { part_of_average }
import ./estimate { are_estimates }
import ./figures
import ./losses { is_reserve }
import ./odds { Chance, Group, costs_after_precautions, worst_case }
import ./precautions
import ./register { Register }
import ./risk { Risk }
import ./rounding { Rounding }
import ./safer
import ./spread { Spread }

// The `bare` figures are those with no precautions taken. Every reserve is rounded, apart from
// `exact_reserve`.
pub data Forecast {
  register: Register,
  confidence: Chance,
  rounding: Rounding,
  spread: Spread,
  totals: List<Size>,
  worst: Size,
  exact_reserve: Size,
  reserve: Size,
  bare_spread: Spread,
  bare_reserve: Size,
}

// Whether these are the figures of this register, confidence and rounding. It leaves out `totals`.
pub spec fn Forecast.is_true_of(
  self,
  register: Register,
  confidence: Chance,
  rounding: Rounding,
) -> Bool {
  groups = register.groups()
  bare = precautions.with_every_one_dropped(register)
  @register == register
    and @confidence == confidence
    and @rounding == rounding
    and is_reserve(@exact_reserve, groups, confidence)
    and register.needs(@exact_reserve, confidence)
    and rounding.gives(@reserve, @exact_reserve, register.costs_before_precautions())
    and is_spread(@spread, groups)
    and @worst == worst_case(groups, [])
    and bare.asks_for(@bare_reserve, confidence, rounding)
    and is_spread(@bare_spread, bare.groups())
}

spec fn is_spread(spread: Spread, groups: [Group]) -> Bool {
  spread.within.size == costs_after_precautions(groups) + 1
    and are_estimates(spread.within, groups, [])
}

export fn work_out(register: Register, confidence: Chance, rounding: Rounding) -> Forecast {
  claim is_reserve(result.exact_reserve, register.groups(), confidence)
  claim result.exact_reserve == register.reserve(confidence)
  claim result.reserve == register.rounded_reserve(confidence, rounding)
  claim result.is_true_of(register, confidence, rounding)

  // The page says "Down from" whenever these two differ.
  claim result.reserve <= result.bare_reserve by {
    safer.it_asks_for_no_more(
      register,
      precautions.with_every_one_dropped(register),
      confidence,
      rounding,
      result.reserve,
      result.bare_reserve,
    )
  }

  found = register.losses()
  bare = precautions.with_every_one_dropped(register).losses()
  exact_reserve = found.reserve(confidence)
  most = register.costs_before_precautions()
  exact_bare = bare.reserve(confidence)
  prove precautions.with_every_one_dropped(register).needs(exact_bare, confidence)
  Forecast {
    register,
    confidence,
    rounding,
    totals: found.possible_totals(),
    worst: found.worst(),
    exact_reserve,
    reserve: rounding.round_up(exact_reserve, most),
    bare_reserve: rounding.round_up(exact_bare, most),
    spread: found.spread(),
    bare_spread: bare.spread(),
  }
}

pub fn Forecast.has_precautions(self) -> Bool { @register.risks.any(it => it.precaution.is_taken) }

// There's none if the reserve is below every total, as it can be at a confidence of 0%.
pub fn Forecast.highest_covered(self) -> Size? {
  @totals[..@totals.partition_point(total => total <= @reserve)].last()
}

// The chance of a total from `low` to `high`. It's 0% or 100% only if that's exactly so.
pub fn Forecast.chance_text(self, low: Size, high: Size, places: Size = 1) -> Text {
  inside =
    @totals.partition_point(total => total <= high) - @totals.partition_point(total => total < low)
  if inside <= 0 { return "0%" }
  if inside == @totals.size { return "100%" }
  figures.likelihood(@spread.chance_between(low, high), places: places)
}

// Whether the reserve is lower by `cut` with a risk's precaution than without it, while the others
// stay as they are. `reserve` is the register's own, which is one of those two.
pub spec fn is_cut(
  cut: Int,
  register: Register,
  confidence: Chance,
  rounding: Rounding,
  reserve: Size,
  risk: Risk,
) -> Bool {
  once_toggled = if risk.precaution.is_taken { reserve + cut } else { reserve - cut }
  once_toggled >= 0
    and precautions.toggled(register, risk.id).asks_for(once_toggled, confidence, rounding)
}

export fn reserve_cut(
  register: Register,
  confidence: Chance,
  rounding: Rounding,
  reserve: Size,
  risk: Risk,
) -> Int {
  claim is_cut(result, register, confidence, rounding, reserve, risk)
  claim if register.risks.has(risk) and register.asks_for(reserve, confidence, rounding) {
    result >= 0
  }

  toggled = precautions.toggled(register, risk.id)
  other = toggled.rounded_reserve(confidence, rounding)
  prove if register.risks.has(risk) {
    if risk.precaution.is_taken {
      safer.is_as_safe(register, toggled)
    } else {
      safer.is_as_safe(toggled, register)
    }
  }

  proof safer.it_asks_for_no_more(register, toggled, confidence, rounding, reserve, other)
  proof safer.it_asks_for_no_more(toggled, register, confidence, rounding, other, reserve)
  if risk.precaution.is_taken { other - reserve } else { reserve - other }
}

// The figures by which a plan is compared with the register. `average` is in millionths.
pub data KeyFigures { reserve: Size, price: Int, average: Int, worst: Size }

pub fn KeyFigures.sum(self) -> Int { @reserve + @price }

pub spec fn KeyFigures.are_true_of(
  self,
  register: Register,
  confidence: Chance,
  rounding: Rounding,
) -> Bool {
  register.asks_for(@reserve, confidence, rounding)
    and @price == register.risks.sum(precautions.price_paid)
    and @average == register.risks.sum(it => part_of_average(register, it.threat()))
    and @worst == worst_case(register.groups(), [])
}

export fn key_figures(register: Register, confidence: Chance, rounding: Rounding) -> KeyFigures {
  claim result.are_true_of(register, confidence, rounding)

  found = register.losses()
  KeyFigures {
    reserve: rounding.round_up(found.reserve(confidence), register.costs_before_precautions()),
    price: precautions.total_price(register),
    average: averages.average_loss(register),
    worst: found.worst(),
  }
}
