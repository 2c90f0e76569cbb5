import ./slow_model { Tenths }
import ./slow_register { DrawnRegister, as_it_stands, with_and_without, with_no_precautions }

test "a forecast and its cuts agree with a visit to every outcome" (
  drawn: DrawnRegister,
  chance: Chance,
  tenths: Tenths,
  drawn_rounding: Rounding,
) {
  register = drawn.register()
  outcomes = as_it_stands(register)
  for (confidence, rounding) in [
    (chance, Rounding.exact),
    (tenths * 100, Rounding.exact),
    (chance, Rounding.ten),
    (tenths * 100, drawn_rounding),
  ] {
    forecast = work_out(register, confidence, rounding)
    expect forecast.exact_reserve == outcomes.reserve(confidence)
    expect forecast.reserve == outcomes.rounded_reserve(confidence, rounding)
    expect forecast.bare_reserve
      == with_no_precautions(register).rounded_reserve(confidence, rounding)
    expect forecast.totals.map(it => Int(it)) == outcomes.totals()
      and forecast.worst == outcomes.totals().last()
    expect forecast.highest_covered().map(it => Int(it))
      == outcomes.totals().filter(it => it <= forecast.reserve).max()
    for at, risk in register.risks {
      (with_it, without_it) = with_and_without(register, at)
      expect reserve_cut(register, confidence, rounding, forecast.reserve, risk)
        == without_it.rounded_reserve(confidence, rounding)
          - with_it.rounded_reserve(confidence, rounding)
    }
  }
}

test "a chance is written as 0% or 100% only if it's exactly that" (
  drawn: DrawnRegister,
  from: u8,
  width: u8,
) {
  (low, high) = (Int(from % 20), Int(from % 20 + width % 40))
  totals = as_it_stands(drawn.register()).totals()
  text = work_out(drawn.register(), 900, :exact).chance_text(low, high)
  expect (text == "0%") == not totals.any(total => low <= total <= high)
  expect (text == "100%") == totals.all(total => low <= total <= high)
}
