// A register as a CSV file, with a line for each risk. A cause's chance is on its risks' lines.
import csv
import ./edits { Refusal }
import ./entry { AmountText, ChanceText, Entry, chance_text }
import ./figures { read_chance }
import ./spelling { cause_key, tidy }
import ./odds { Chance }
import ./register { Register }
import ./risk { Risk }

const header: List<Text> = [
  "Risk", "Chance (%)", "Cost (k)", "Shared cause", "Cause chance (%)", "Precaution", "Price (k)",
  "Chance after (%)", "Cost after (k)", "Taken",
]

const separators: List<csv.Separator> = [',', ';', '\t', '|']

pub fn encode(register: Register) -> Text {
  var writer = csv.Writer.for_people(',')
  writer.write_row(header)
  for risk in register.risks {
    cells = Entry.of_risk(risk)
    writer.write_row([
      cells.name,
      cells.chance,
      cells.cost,
      cells.cause,
      if risk.cause.is_empty() { "" } else { chance_text(register.cause_chances.get(risk.cause)) },
      cells.precaution,
      cells.price,
      cells.chance_after,
      cells.cost_after,
      if risk.precaution.is_taken { "yes" } else { "no" },
    ])
  }

  // Excel needs this mark to know that the file is UTF-8.
  "\u{feff}{writer.take_text()}"
}

// Columns are found by name, in any order, and only the first three have to be there.
pub fn decode(text: Str) -> Register fails Refusal {
  read_lines(text) catch csv.ParseError(error) {
    fail Refusal { reason: "That isn't a CSV file that can be read: {error}." }
  }
}

fn read_lines(text: Str) -> Register {
  var reader = open_reader(text), risks = List<Risk>(), chances = Map<Text, Chance>()
  while reader.next() {
    if reader.row.all(it => it.is_blank()) { continue }
    risk = read_entry(reader).to_risk(risks.size + 1, read_taken(reader))
    if read_chance(chance_cell(reader, "cause chance")) is some(chance) {
      if risk.cause.is_empty() {
        fail fault(reader, "there's a cause chance, but no shared cause")
      }

      if chances.get_or_insert(cause_key(risk.cause), chance) != chance {
        fail fault(reader, "“{risk.cause}” has a different chance than it had before")
      }
    }

    risks.push(risk)
  }

  var register = edits.with_risks(Register {}, risks)
  for cause in edits.causes(register.risks) {
    register = edits.with_cause_chance(register, cause, chances.get(cause_key(cause)))
  }

  register
}

fn open_reader(text: Str) -> csv.Reader {
  var reader = csv.named_reader(text, separator_of(text))
  reader.rename_columns(name => column_key(name))
  reader
}

// This goes by the headings alone, since a cell may be full of another separator.
fn separator_of(text: Str) -> csv.Separator {
  for separator in separators {
    var reader = csv.reader(text, separator)

    // The wrong separator makes nonsense of a heading's quotes.
    _ = reader.next() catch _ { continue }
    keys = reader.row.map(name => column_key(name))
    if keys.has("risk") and keys.has("chance") and keys.has("cost") { return separator }
  }

  fail Refusal { reason: "The file needs columns called Risk, Chance and Cost." }
}

// If a column called just "Cause" were skipped, its risks would be treated as independent.
fn column_key(name: Str) -> Text {
  key = tidy(name.cut('(').0).lower_ascii()
  if key == "cause" { "shared cause" } else { key }
}

fn read_entry(reader: csv.Reader) -> Entry {
  Entry {
    name: cell(reader, "risk"),
    chance: chance_cell(reader, "chance"),
    cost: amount_cell(reader, "cost"),
    cause: cell(reader, "shared cause"),
    precaution: cell(reader, "precaution"),
    price: amount_cell(reader, "price"),
    chance_after: chance_cell(reader, "chance after"),
    cost_after: amount_cell(reader, "cost after"),
  }
}

fn read_taken(reader: csv.Reader) -> Bool {
  match cell(reader, "taken").trim().lower_ascii() {
    "yes" | "true" => true
    "no" | "false" | "" => false
    else => fail fault(reader, "Taken has to be yes or no")
  }
}

fn cell(reader: csv.Reader, column: Str) -> Text {
  csv.unescape_formula(reader.get(column) else "")
}

fn chance_cell(reader: csv.Reader, column: Str) -> ChanceText {
  ChanceText.of(cell(reader, column)) else fail fault(
    reader,
    "the {column} isn't a percentage from 0 to 100, with at most one decimal",
  )
}

fn amount_cell(reader: csv.Reader, column: Str) -> AmountText {
  AmountText.of(cell(reader, column))
    else fail fault(reader, "the {column} isn't whole thousands from 0 to 1,000,000")
}

fn fault(reader: csv.Reader, problem: Str) -> Refusal {
  Refusal { reason: "On line {reader.line}, {problem}." }
}
