import ./slow_model { Drawn, Tenths, independent, threat }

test "the reserve agrees with a visit to every outcome" (
  drawn: Drawn,
  confidence: Chance,
  tenths: Tenths,
) {
  losses = Losses(drawn.groups())
  expect losses.reserve(confidence) == drawn.reserve(confidence)
  expect losses.reserve(tenths * 100) == drawn.reserve(tenths * 100)
}

test "the possible totals are those that some outcome has" (drawn: Drawn, pick: u8) {
  total = Int(pick % 30)
  expect Losses(drawn.groups()).possible_totals().has(total)
    == (drawn.ways_up_to(total) > drawn.ways_up_to(total - 1))
}

test "a tie that rounding would miss is found" {
  // Twenty-one coin tosses give at most ten heads exactly half of the time.
  losses = Losses(independent(List.filled(21, threat(500, 1))))
  expect losses.within[10] < whole / 2
  expect losses.reserve(500) == 10
}

test "a shortfall of far less than a trillionth still counts" {
  // The large threat uses up all of the 10% that may be left uncovered.
  losses = Losses(independent(List.filled(8, threat(1, 1)) + [threat(100, 50)]))
  expect losses.reserve(900) == 8
  expect losses.reserve(1000) == 58
  expect losses.possible_totals().last() == 58
}

test "with no threats, nothing is lost" {
  losses = Losses([])
  expect losses.reserve(1000) == 0 and losses.possible_totals() == [0]
  expect losses.spread().chance_between(0, 0) == whole
}
