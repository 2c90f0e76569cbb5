// What the headings of a CSV file mean, and what to say of those that weren't understood.
import ./edits { Refusal }
import ./figures { read_chance }
import ./odds { certain }
import ./spelling { as_seen, tidy }

const one_percent = certain / 100

pub table Unit | mark: Str {
  percent      | "%"
  thousands    | "k"
}

pub table Column | title: Str     | unit: Unit? {
  risk           | "Risk"         | none
  chance         | "Chance"       | :percent
  cost           | "Cost"         | :thousands
  cause          | "Shared cause" | none
  cause_chance   | "Cause chance" | :percent
  precaution     | "Precaution"   | none
  price          | "Price"        | :thousands
  chance_after   | "Chance after" | :percent
  cost_after     | "Cost after"   | :thousands
  taken          | "Taken"        | none
  decided        | "Decided"      | none
}

pub fn Column.heading(self) -> Text {
  if @unit is some(unit) { "{@title} ({unit.mark})" } else { @title }
}

// Whatever is in brackets is left aside here, and judged by `check_units`.
fn column_of(heading: Str) -> Column? {
  title = as_seen(heading.cut('(').0).lower_ascii()
  if title is "cause" | "shared causes" { return :cause }
  Column.all.first_where(it => it.title.lower_ascii() == title)
}

pub fn are_enough(headings: [Text]) -> Bool {
  columns = headings.filter_map(it => column_of(it))
  columns.has(:risk) and columns.has(:chance) and columns.has(:cost)
}

// Where each column's cell is in a line.
pub fn places(headings: [Text]) -> Map<Column, Size> {
  var found = Map<Column, Size>()
  for at, heading in headings {
    column = column_of(heading) else continue
    if found.get(column) is some(earlier) {
      fail Refusal {
        reason: "“{headings[earlier]}” and “{heading}” can't both be the {column.title} column.",
      }
    }

    found[column] = at
  }

  found
}

// `are_filled` says which of the file's columns have anything in them.
pub fn check_units(headings: [Text], are_filled: [Bool]) {
  var faults = List<Text>()
  for at, heading in headings {
    unit = column_of(heading)?.unit else continue
    if are_filled[at] and notes_in(heading).any(it => it != "" and not unit.is_written_as(it)) {
      faults.push("“{tidy(heading)}” has to be in {unit.name}.")
    }
  }

  if not faults.is_empty() {
    fail Refusal {
      reason: "{faults.join(" ")} Convert the figures, and change the heading to match.",
    }
  }
}

fn squeezed(heading: Str) -> Text { as_seen(heading).lower_ascii().replace(" ", "") }

// What each pair of brackets holds.
fn notes_in(heading: Str) -> List<Text> {
  squeezed(heading).split(')').list().filter_map(it => it.cut('(').1.map(note => Text(note)))
}

fn Unit.is_written_as(self, note: Str) -> Bool {
  match self {
    :percent => note is "%" | "percent"
    :thousands => without_currency(note) is "k" | "thousands" | "000" | "000s" | "'000"
  }
}

fn without_currency(note: Str) -> Str {
  for sign in ["£", "$", "€"] {
    if note.strip_prefix(sign) is some(rest) { return rest }
    if note.strip_suffix(sign) is some(rest) { return rest }
  }

  note
}

pub fn warnings(headings: [Text], are_filled: [Bool]) -> List<Text> {
  var said = List<Text>(), skipped = List<Text>()
  for at, heading in headings {
    if not are_filled[at] { continue }
    shown = as_seen(heading)
    if column_of(heading) is some(column) {
      if has_other_note(shown, column) { said.push("Read “{shown}” as “{column.heading()}”.") }
    } else {
      skipped.push(if shown.is_empty() { "column {at + 1}" } else { "“{shown}”" })
    }
  }

  if skipped.is_empty() { return said }
  said.push("Skipped {skipped.join(", ")}.")
  if not headings.any(it => column_of(it) == :cause) {
    said.push("With no “Shared cause” column, every risk is independent.")
  }

  said
}

// A spreadsheet keeps 30% as 0.3, and may export it so. `lines` has each line's cells.
pub fn fraction_warnings(headings: [Text], lines: [Map<Column, Text>]) -> List<Text> {
  var doubtful = List<Text>()
  for heading in headings {
    column = column_of(heading) else continue
    if column.unit != :percent or notes_in(heading).any(it => Unit.percent.is_written_as(it)) {
      continue
    }

    if could_be_fractions(lines.filter_map(cells => cells.get(column))) {
      doubtful.push("“{as_seen(heading)}”")
    }
  }

  if doubtful.is_empty() { return [] }
  ["{doubtful.join(" and ")} may be in fractions, but 0.3 is read as 0.3%, not 30%."]
}

fn could_be_fractions(cells: [Text]) -> Bool {
  highest = cells.filter_map(it => read_chance(it)).max() else return false
  0 < highest <= one_percent and not cells.any(it => it.contains("%"))
}

// Whether there's anything from the first bracket on, apart from the column's unit.
fn has_other_note(heading: Str, column: Column) -> Bool {
  units = notes_in(heading).filter(it => column.unit is some(unit) and unit.is_written_as(it))
  squeezed(heading).cut('(').1 is some(rest) and "({rest}" != units.map(it => "({it})").join("")
}
