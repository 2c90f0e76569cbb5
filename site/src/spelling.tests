import random
import ./sample_rows { risk_of }

fn risks_of(causes: [Str]) -> List<Risk> {
  List.filled_by(causes.size, id => risk_of(id, 50, 10, cause: causes[id]))
}

expect tidy("  Wet \u{a0} winter\n") == "Wet winter"

test "case, spacing and how an accent was typed don't make another cause" {
  other = each("ÉTÉ SEC", " été  sec\n", "Été\u{a0}sec", "E\u{301}te\u{301} sec")
  expect not spells_causes_one_way(risks_of(["Été sec", "Strike", other]))
  expect respelled(risks_of([other, "Strike"]), risks_of(["Été sec"]))
    == risks_of(["Été sec", "Strike"])
}

test "any other difference does" {
  risks = risks_of(["Été sec", "Ete sec", "Été sec 2", "", "Été sec"])
  expect spells_causes_one_way(risks) and respelled(risks, []) == risks
}

fn are_one_cause(one: Str, other: Str) -> Bool {
  respelled(risks_of([one, other]), []) == risks_of([one, one])
}

// Every character that has one of Unicode's properties.
fn characters_with(property: Str) -> List<Char> {
  ranges = unicode.property_ranges(property) else panic("Unicode has this property")
  ranges.chunks(2)
    .list()
    .flat_map(ends => List.filled_by(ends[1] - ends[0] + 1, at => Char(ends[0] + at)))
}

test "every kind of space is a space" {
  for space in characters_with("White_Space") {
    expect are_one_cause("Wet May", "{space}Wet{space}May{space}")
    expect tidy("{space}") == ""
  }
}

test "no character that can't be seen makes another cause, or is a name by itself" {
  for unseen in characters_with("Default_Ignorable_Code_Point") + ['\u{0}', '\u{1f}', '\u{7f}'] {
    expect are_one_cause("Été sec", "{unseen} Éte{unseen}\u{301} {unseen} sec{unseen}")
    expect tidy("{unseen} {unseen}") == ""
  }
}

test "a name is the same cause once a word processor has typeset it" {
  (typed, typeset) = each(
    ("Bo's exit", "Bo’s exit"),
    ("'Big' storm", "‘Big’ storm"),
    ("\"Big\" storm", "“Big” storm"),
    ("Sub-contractor", "Sub\u{2010}contractor"),
    ("Sub-contractor", "Sub\u{2011}contractor"),
    ("Storm - north", "Storm – north"),
    ("Storm - north", "Storm — north"),
    ("Below -5", "Below \u{2212}5"),
    ("Flash flood", "Flash \u{fb02}ood"),
    ("Rain...", "Rain…"),
    ("Phase 2", "Phase \u{ff12}"),
  )
  expect are_one_cause(typed, typeset)
}

test "every quotation mark and apostrophe is the same mark" {
  // Unicode names these as such, but leaves them out of the property.
  named = "\u{2bc}\u{2ee}\u{55a}\u{7f4}\u{7f5}\u{275b}\u{275c}\u{275d}\u{275e}"
    + "\u{275f}\u{2760}\u{276e}\u{276f}\u{1f676}\u{1f677}\u{1f678}"
  for mark in characters_with("Quotation_Mark") + named.chars.list() {
    expect are_one_cause("'Big' storm", "{mark}Big{mark} storm")
    expect not are_one_cause("Big storm", "{mark}Big{mark} storm")
  }
}

// What a name is made of, and the ways to write each. This is from README.md.
table Piece | is_digit: Bool | ways: Str {
  i         | false          | "i I İ ı i\u{307} I\u{307} ｉ"
  i_acute   | false          | "í Í ı\u{301} İ\u{301}"
  l         | false          | "l L"
  z         | false          | "z Z"
  z_dotted  | false          | "ż Ż z\u{307}"
  quote     | false          | "' \" ‘ ’ “ ” „ ‚ « » ‹ › \u{2bc}"
  dash      | false          | "- – \u{2212}"
  stop      | false          | "."
  slash     | false          | "/"
  one       | true           | "1 \u{ff11}"
  arabic    | true           | "\u{662}"
  gap       | false          | ""
}

const gaps: List<Text> = [" ", "  ", "\u{a0}", "\t", "\u{200b} \u{2009}"]

fn written(pieces: [Piece], edit rng: random.Rng) -> Text {
  var name = ""
  for piece in pieces {
    ways = if piece == :gap { copy gaps } else { piece.ways.words().list().map(it => Text(it)) }
    name.add(ways[rng.below(ways.size)])
  }

  name
}

// The pieces that count, each with whether it's a digit that a gap parts from the one before.
fn meaning(pieces: [Piece]) -> List<(Piece, Bool)> {
  var meant = List<(Piece, Bool)>()
  for at, piece in pieces {
    if piece == :gap { continue }
    follows_digit = meant.last() is some((last, _)) and last.is_digit
    meant.push((piece, piece.is_digit and follows_digit and pieces[at - 1] == :gap))
  }

  meant
}

test "names are one cause just if they mean the same, however each piece is written" {
  var rng = random.new(1), meanings = Map<Text, List<(Piece, Bool)>>()
  var keys = Map<List<(Piece, Bool)>, Text>()
  count = Piece.all.size
  for number in 0..count.pow(4) {
    pieces = List.filled_by(4, place => Piece.all[number / count.pow(place) % count])
    name = written(pieces, edit rng)
    (key, meant) = (cause_key(name), meaning(pieces))
    expect (name, keys.get_or_insert(meant, key)) == (name, key)
    expect (name, meanings.get_or_insert(key, meant)) == (name, meant)
  }
}

test "a name keeps the unseen characters that shape it" {
  name = each("👩\u{200d}🔧 leaves", "آتش\u{200c}سوزی")
  expect tidy(name) == name
}
