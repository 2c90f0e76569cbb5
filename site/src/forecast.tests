import ./slow_model { Tenths }
import ./slow_register { DrawnRegister, as_it_stands, with_and_without, with_no_precautions }

test "a forecast and its cuts agree with a visit to every outcome" (
  drawn: DrawnRegister,
  chance: Chance,
  tenths: Tenths,
) {
  register = drawn.register()
  outcomes = as_it_stands(register)
  for confidence in [chance, tenths * 100] {
    forecast = work_out(register, confidence)
    expect forecast.reserve == outcomes.reserve(confidence)
    expect forecast.bare_reserve == with_no_precautions(register).reserve(confidence)
    expect forecast.totals.map(it => Int(it)) == outcomes.totals()
      and forecast.worst == outcomes.totals().last()
    for at, risk in register.risks {
      (with_it, without_it) = with_and_without(register, at)
      expect reserve_cut(register, confidence, forecast.reserve, risk)
        == without_it.reserve(confidence) - with_it.reserve(confidence)
    }
  }
}

test "a chance is written as 0% or 100% only if it's exactly that" (
  drawn: DrawnRegister,
  from: u8,
  width: u8,
) {
  (low, high) = (Int(from % 20), Int(from % 20 + width % 40))
  totals = as_it_stands(drawn.register()).totals()
  text = work_out(drawn.register(), 900).chance_text(low, high)
  expect (text == "0%") == not totals.any(total => low <= total <= high)
  expect (text == "100%") == totals.all(total => low <= total <= high)
}
