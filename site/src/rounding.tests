test "an amount goes up to the next multiple, and stays if it's one" {
  expect Rounding.all.map(it => it.round_up(301, 1000)) == [301, 310, 325, 350, 400]
  expect Rounding.all.map(it => it.round_up(299, 1000)) == [299, 300, 300, 300, 300]
  for rounding in Rounding.all {
    expect rounding.round_up(300, 1000) == 300 and rounding.round_up(0, 1000) == 0
  }
}

test "rounding stops at the sum of all the costs" {
  expect [601, 650, 699, 700, 701].map(most => Rounding.hundred.round_up(601, most))
    == [601, 650, 699, 700, 700]
}
