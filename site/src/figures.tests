test "a chance is read as people type it" {
  expect read_chance("30") == 300 and read_chance(" 2.5 % ") == 25 and read_chance("2,5") == 25
  expect read_chance(each("", "%", "-1", "100.1", "0.05", "often")) is none
}

test "an amount has to be whole thousands" {
  expect read_amount("80") == 80 and read_amount(" 80 K") == 80 and read_amount("1,200") == 1200
  expect read_amount(each("", "k", "-1", "1.5", "1,5", "1.200", "1000001")) is none
}

test "what's shown reads back" (chance: Chance, amount: Amount) {
  expect read_chance(percent(chance)) == chance and read_amount(money(amount)) == amount
}

test "an average is rounded, but never to nothing" {
  expect average(1_234_560_000) == "1,234.6k" and average(30_000_000) == "30k"
  expect average(4_000) == "0.004k" and average(0) == "0k"
}

test "a likelihood is rounded, but never to a certainty" {
  expect likelihood(whole / 3) == "33.3%" and likelihood(whole * 2 / 3, places: 4) == "66.6667%"
  expect likelihood(0) == "<0.1%" and likelihood(whole - 1) == ">99.9%"
}
