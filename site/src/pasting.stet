// A paste that has more lines than there are rows under it. The grid's cursor takes any other.
import fields
import extra/data_table { Column }
import ./edits { Refusal }
import ./entry { Entry }
import ./register { Register }
import ./risk { Risk }
import ./spelling { tidy }

// `ids` are those of the rows that the first lines lie over, as they're shown. `columns` are the
// grid's, from the one at which the paste starts.
pub data Paste { lines: List<List<Text>>, ids: List<Size>, columns: List<Column> }

pub fn Paste.applied_to(self, register: Register) -> Register fails Refusal {
  var changed = List<Risk>(), added = List<Risk>()
  for at in 0..@lines.size {
    if @ids.get(at) is some(id) {
      risk = register.risks.first_where(it => it.id == id)
        else fail Refusal { reason: "Nothing was pasted, since another tab has removed a row." }
      changed.push(@laid_over(risk, at))
    } else if @adds_risk(at) {
      added.push(@laid_over(Risk { id: 0 }, at))
    }
  }

  edits.with_changed_and_added(register, changed, added)
}

// What to say once it has been applied.
pub fn Paste.news(self) -> Text {
  var added = 0, skipped = 0
  for at, line in @lines {
    if @adds_risk(at) { added += 1 }
    if at < @ids.size or @adds_risk(at) {
      skipped += @columns[..line.size].count(it => entry_field(it.field) is none)
    }
  }

  said = "Added {added.with_noun("risk", "risks")}."
  if skipped == 0 {
    said
  } else {
    "{said} {skipped.with_noun("cell", "cells")} can't be edited."
  }
}

fn Paste.adds_risk(self, at: Size) -> Bool {
  at >= @ids.size and @lines[at].any(it => not tidy(it).is_empty())
}

fn Paste.laid_over(self, risk: Risk, at: Size) -> Risk {
  if @lines[at].size > @columns.size {
    fail Refusal { reason: "Nothing was pasted, since it's too wide to fit here." }
  }

  var cells = Entry.of_risk(risk).cells()
  for place, text in @lines[at] {
    if entry_field(@columns[place].field) is some(name) { cells[name] = text }
  }

  entry = fields.read<Entry>(cells)
    else fail Refusal { reason: "Nothing was changed. In line {at + 1}, {@fault_in(cells)}" }
  entry.to_risk(risk.id, risk.precaution.is_taken, risk.precaution.is_decided)
}

fn Paste.fault_in(self, cells: Map<Text, Text>) -> Text {
  for field in fields.inspect<Entry>(cells) {
    problem = field.problem else continue
    column = @columns.first_where(it => entry_field(it.field) == field.name) else continue
    return "{column.label}: {problem}"
  }

  panic("only a pasted cell can be at fault")
}

// A column that isn't one of an Entry's is worked out, and can't be edited.
fn entry_field(column_field: Str) -> Str? { column_field.strip_prefix("entry.") }
