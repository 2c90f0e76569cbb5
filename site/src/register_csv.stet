// A register as a CSV file, with a line for each risk. A cause's chance is on its risks' lines.
import csv
import ./edits { Refusal }
import ./entry { AmountText, ChanceText, Entry, chance_text }
import ./figures { read_chance }
import ./headings { Column }
import ./spelling { cause_key, tidy }
import ./odds { Chance }
import ./register { Register }
import ./risk { Risk }

const separators: List<csv.Separator> = [',', ';', '\t', '|']

pub fn encode(register: Register) -> Text {
  var writer = csv.Writer.for_people(',')
  writer.write_row(Column.all.map(it => it.heading()))
  for risk in register.risks {
    cells = Entry.of_risk(risk)
    writer.write_row([
      cells.name,
      cells.chance,
      cells.cost,
      cells.cause,
      if risk.cause.is_empty() { "" } else { chance_text(register.cause_chances.get(risk.cause)) },
      cells.precaution,
      cells.price,
      cells.chance_after,
      cells.cost_after,
      if risk.precaution.is_taken { "yes" } else { "no" },
      if risk.precaution.is_decided { "yes" } else { "no" },
    ])
  }

  // Excel needs this mark to know that the file is UTF-8.
  "\u{feff}{writer.take_text()}"
}

// `warnings` tell of whatever was skipped, or may have been misread.
pub data Imported { register: Register, warnings: List<Text> }

data Line { number: Size, cells: Map<Column, Text> }

// Columns are found by name, in any order, and only the first three have to be there.
pub fn decode(text: Str) -> Imported fails Refusal {
  (names, lines, warnings) = read_lines(text) catch csv.ParseError(error) {
    fail Refusal { reason: "That isn't a CSV file that can be read: {error}." }
  }

  // A column that wasn't understood may be why a line makes no sense.
  register = read_register(lines) catch refusal {
    fail Refusal { reason: "{refusal.reason} {warnings.join(" ")}".trim() }
  }

  doubts = headings.fraction_warnings(names, lines.map(it => it.cells))
  Imported { register, warnings: doubts + warnings }
}

// Returns the headings, the lines under them, and the warnings about those headings.
fn read_lines(text: Str) -> (List<Text>, List<Line>, List<Text>) {
  var reader = at_headings(text), lines = List<Line>()
  names = copy reader.row
  places = headings.places(names)
  var are_filled = List.filled(names.size, false)
  while reader.next() {
    if reader.row.all(it => it.is_blank()) { continue }

    // A stray separator, as in 1,200, would shift the cells after it.
    if reader.row.size != names.size {
      fail fault(reader.line, "there has to be one cell for each of the {names.size} headings")
    }

    for at, cell in reader.row {
      if not cell.is_blank() { are_filled[at] = true }
    }

    var cells = Map<Column, Text>()
    for column, at in places { cells[column] = csv.unescape_formula(reader.row[at]) }
    lines.push(Line { number: reader.line, cells })
  }

  headings.check_units(names, are_filled)
  (names, lines, headings.warnings(names, are_filled))
}

// The separator is told by the headings alone, since a cell may be full of another.
fn at_headings(text: Str) -> csv.Reader {
  for separator in separators {
    var reader = csv.reader(text, separator)

    // The wrong separator makes nonsense of a heading's quotes.
    _ = reader.next() catch _ { continue }
    if headings.are_enough(reader.row) { return reader }
  }

  fail Refusal { reason: "The file needs columns called Risk, Chance and Cost." }
}

fn read_register(lines: [Line]) -> Register {
  var risks = List<Risk>(), chances = Map<Text, Chance>()
  for line in lines {
    risk = line.entry().to_risk(risks.size + 1, line.is_yes(:taken), line.is_yes(:decided))
    if read_chance(line.chance(:cause_chance)) is some(chance) {
      if risk.cause.is_empty() {
        fail fault(line.number, "there's a cause chance, but no shared cause")
      }

      if chances.get_or_insert(cause_key(risk.cause), chance) != chance {
        fail fault(line.number, "“{risk.cause}” has a different chance than it had before")
      }
    }

    risks.push(risk)
  }

  var register = edits.with_risks(Register {}, risks)
  for cause in edits.causes(register.risks) {
    register = edits.with_cause_chance(register, cause, chances.get(cause_key(cause)))
  }

  register
}

fn Line.entry(self) -> Entry {
  Entry {
    name: @text(:risk),
    chance: @chance(:chance),
    cost: @amount(:cost),
    cause: @text(:cause),
    precaution: @text(:precaution),
    price: @amount(:price),
    chance_after: @chance(:chance_after),
    cost_after: @amount(:cost_after),
  }
}

fn Line.is_yes(self, column: Column) -> Bool {
  match @text(column).trim().lower_ascii() {
    "yes" | "true" => true
    "no" | "false" | "" => false
    else => fail fault(@number, "{column.title} has to be yes or no")
  }
}

fn Line.text(self, column: Column) -> Text { @cells.get(column) else "" }

fn Line.chance(self, column: Column) -> ChanceText {
  ChanceText.of(@text(column)) else fail fault(
    @number,
    "the {column.title.lower_ascii()} isn't a percentage from 0 to 100, with at most one decimal",
  )
}

fn Line.amount(self, column: Column) -> AmountText {
  AmountText.of(@text(column)) else fail fault(
    @number,
    "the {column.title.lower_ascii()} isn't whole thousands from 0 to 1,000,000",
  )
}

fn fault(line_number: Size, problem: Str) -> Refusal {
  Refusal { reason: "On line {line_number}, {problem}." }
}
