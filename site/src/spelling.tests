import ./sample_rows { risk_of }

fn risks_of(causes: [Str]) -> List<Risk> {
  List.filled_by(causes.size, id => risk_of(id, 50, 10, cause: causes[id]))
}

expect tidy("  Wet \u{a0} winter\n") == "Wet winter"

test "case, spacing and how an accent was typed don't make another cause" {
  other = each("ÉTÉ SEC", " été  sec\n", "Été\u{a0}sec", "E\u{301}te\u{301} sec")
  expect not spells_causes_one_way(risks_of(["Été sec", "Strike", other]))
  expect respelled(risks_of([other, "Strike"]), risks_of(["Été sec"]))
    == risks_of(["Été sec", "Strike"])
}

test "any other difference does" {
  risks = risks_of(["Été sec", "Ete sec", "Étésec", "Été sec 2", "", "Été sec"])
  expect spells_causes_one_way(risks) and respelled(risks, []) == risks
}

fn are_one_cause(one: Str, other: Str) -> Bool {
  respelled(risks_of([one, other]), []) == risks_of([one, one])
}

// Every character that has one of Unicode's properties.
fn characters_with(property: Str) -> List<Char> {
  ranges = unicode.property_ranges(property) else panic("Unicode has this property")
  ranges.chunks(2)
    .list()
    .flat_map(ends => List.filled_by(ends[1] - ends[0] + 1, at => Char(ends[0] + at)))
}

test "every kind of space is a space" {
  for space in characters_with("White_Space") {
    expect are_one_cause("Wet May", "{space}Wet{space}May{space}")
    expect tidy("{space}") == ""
  }
}

test "no character that can't be seen makes another cause, or is a name by itself" {
  for unseen in characters_with("Default_Ignorable_Code_Point") + ['\u{0}', '\u{1f}', '\u{7f}'] {
    expect are_one_cause("Été sec", "{unseen} Éte{unseen}\u{301} {unseen} sec{unseen}")
    expect tidy("{unseen} {unseen}") == ""
  }
}

test "a name is the same cause once a word processor has typeset it" {
  (typed, typeset) = each(
    ("Bo's exit", "Bo’s exit"),
    ("'Big' storm", "‘Big’ storm"),
    ("\"Big\" storm", "“Big” storm"),
    ("Sub-contractor", "Sub\u{2010}contractor"),
    ("Sub-contractor", "Sub\u{2011}contractor"),
    ("Storm - north", "Storm – north"),
    ("Storm - north", "Storm — north"),
    ("Below -5", "Below \u{2212}5"),
    ("Flash flood", "Flash \u{fb02}ood"),
    ("Rain...", "Rain…"),
    ("Phase 2", "Phase \u{ff12}"),
  )
  expect are_one_cause(typed, typeset)
}

test "a name keeps the unseen characters that shape it" {
  name = each("👩\u{200d}🔧 leaves", "آتش\u{200c}سوزی")
  expect tidy(name) == name
}
