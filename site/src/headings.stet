// What the headings of a CSV file mean, and what to say of those that weren't understood.
import ./edits { Refusal }
import ./spelling { as_seen }

pub table Column | title: Str     | unit: Str {
  risk           | "Risk"         | ""
  chance         | "Chance"       | " (%)"
  cost           | "Cost"         | " (k)"
  cause          | "Shared cause" | ""
  cause_chance   | "Cause chance" | " (%)"
  precaution     | "Precaution"   | ""
  price          | "Price"        | " (k)"
  chance_after   | "Chance after" | " (%)"
  cost_after     | "Cost after"   | " (k)"
  taken          | "Taken"        | ""
}

pub fn Column.heading(self) -> Text { "{@title}{@unit}" }

// Whatever is in brackets is left aside, since there are many ways to write "thousands".
fn column_of(heading: Str) -> Column? {
  title = as_seen(heading.cut('(').0).lower_ascii()
  if title is "cause" | "shared causes" { return :cause }
  Column.all.first_where(it => it.title.lower_ascii() == title)
}

pub fn are_enough(headings: [Text]) -> Bool {
  columns = headings.filter_map(it => column_of(it))
  columns.has(:risk) and columns.has(:chance) and columns.has(:cost)
}

// Where each column's cell is in a line.
pub fn places(headings: [Text]) -> Map<Column, Size> {
  var found = Map<Column, Size>()
  for at, heading in headings {
    column = column_of(heading) else continue
    if found.get(column) is some(earlier) {
      fail Refusal {
        reason: "“{headings[earlier]}” and “{heading}” can't both be the {column.title} column.",
      }
    }

    found[column] = at
  }

  found
}

// `are_filled` says which of the file's columns have anything in them.
pub fn warnings(headings: [Text], are_filled: [Bool]) -> List<Text> {
  var said = List<Text>(), skipped = List<Text>()
  for at, heading in headings {
    if not are_filled[at] { continue }
    shown = as_seen(heading)
    if column_of(heading) is some(column) {
      if has_other_note(shown, column) { said.push("Read “{shown}” as “{column.heading()}”.") }
    } else {
      skipped.push(if shown.is_empty() { "column {at + 1}" } else { "“{shown}”" })
    }
  }

  if skipped.is_empty() { return said }
  said.push("Skipped {skipped.join(", ")}.")
  if not headings.any(it => column_of(it) == :cause) {
    said.push("With no “Shared cause” column, every risk is independent.")
  }

  said
}

fn has_other_note(heading: Str, column: Column) -> Bool {
  heading.cut('(').1 is some(note) and " ({note.lower_ascii()}" != column.unit
}
