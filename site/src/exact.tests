import ./slow_model { Drawn, Tenths, independent, threat }

test "a chance that just meets the confidence is enough" {
  groups = independent([threat(100, 40)])
  expect least_enough(groups, 900, 40) == 0
  expect least_enough(groups, 901, 40) == 40
}

test "it agrees with a visit to every outcome" (drawn: Drawn, tenths: Tenths) {
  expect least_enough(drawn.groups(), tenths * 100, 48) == drawn.reserve(tenths * 100)
}
