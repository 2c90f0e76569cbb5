import ./slow_model { Drawn, drawn_ways, independent, threat }

test "two independent threats make four totals" {
  shares = chances_within(independent([threat(500, 1), threat(200, 2)]), 4)
  expect shares.map(share => share * 100 / whole) == [40, 80, 90, 100]
}

test "it's within six trillionths of a visit to every outcome" (drawn: Drawn, amount: u8) {
  share = chances_within(drawn.groups(), 50)[amount % 50]
  expect share <= drawn.ways_up_to(amount % 50) / (drawn_ways / whole) <= share + 6
}
