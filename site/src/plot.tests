import ./example { example }
import ./forecast { work_out }
import ./rounding { Rounding }

test "a scale has round steps" {
  expect Scale(160, 70) == Scale { step: 5, count: 32 }
  expect Scale(141, 8).marks() == [0, 20, 40, 60, 80, 100, 120, 140, 160]
  expect Scale(0, 8).marks() == [0, 1]
}

test "the bars count each total once, and split it at the reserve" {
  forecast = work_out(example(), each(0, 500, 900, 1000), each(Rounding.exact, :hundred))
  scale = loss_scale(forecast)
  found = bars(forecast, scale)
  expect forecast.reserve <= scale.end()
  expect found.sum(bar => bar.chance) == forecast.spread.chance_between(0, scale.end())
  expect found.sum(bar => bar.covered)
    == forecast.spread.within[min(forecast.reserve, forecast.worst)]
  expect found.sum(bar => bar.bare) >= whole / 1000 * 999
}
