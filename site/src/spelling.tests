import ./sample_rows { risk_of }

fn risks_of(causes: [Str]) -> List<Risk> {
  List.filled_by(causes.size, id => risk_of(id, 50, 10, cause: causes[id]))
}

expect tidy("  Wet \u{a0} winter\n") == "Wet winter"

test "case, spacing and how an accent was typed don't make another cause" {
  other = each("ÉTÉ SEC", " été  sec\n", "Été\u{a0}sec", "E\u{301}te\u{301} sec")
  expect not spells_causes_one_way(risks_of(["Été sec", "Strike", other]))
  expect respelled(risks_of([other, "Strike"]), risks_of(["Été sec"]))
    == risks_of(["Été sec", "Strike"])
}

test "any other difference does" {
  risks = risks_of(["Été sec", "Ete sec", "Étésec", "Été sec 2", "", "Été sec"])
  expect spells_causes_one_way(risks) and respelled(risks, []) == risks
}
