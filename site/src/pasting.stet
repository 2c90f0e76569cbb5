// A paste that has more lines than there are rows under it. The grid's cursor takes any other.
import ./edits { Refusal }
import ./register { Register }
import ./risk { Risk }
import ./risk_columns { RiskColumn, with_cells }
import ./spelling { tidy }

// `ids` are those of the rows that the first lines lie over, as they're shown. `columns` are the
// grid's, from the one at which the paste starts.
pub data Paste { lines: List<List<Text>>, ids: List<Size>, columns: List<RiskColumn> }

pub fn Paste.applied_to(self, register: Register) -> Register fails Refusal {
  var changed = List<Risk>(), added = List<Risk>()
  for at in 0..@lines.size {
    if @ids.get(at) is some(id) {
      risk = register.risks.first_where(it => it.id == id)
        else fail Refusal { reason: "Nothing was pasted, since another tab has removed a row." }
      changed.push(@with_line(risk, at))
    } else if @adds_risk(at) {
      added.push(@with_line(Risk { id: 0 }, at))
    }
  }

  edits.with_changed_and_added(register, changed, added)
}

// What to say once it has been applied.
pub fn Paste.news(self) -> Text {
  var added = 0, skipped = 0
  for at, line in @lines {
    if @adds_risk(at) { added += 1 }
    if at < @ids.size or @adds_risk(at) {
      skipped += @columns[..line.size].count(it => not it.is_typed())
    }
  }

  said = "Added {added.with_noun("risk", "risks")}."
  if skipped == 0 {
    said
  } else {
    "{said} {skipped.with_noun("cell", "cells")} can't be edited."
  }
}

fn Paste.adds_risk(self, at: Size) -> Bool {
  at >= @ids.size and @lines[at].any(it => not tidy(it).is_empty())
}

fn Paste.with_line(self, risk: Risk, at: Size) -> Risk {
  if @lines[at].size > @columns.size {
    fail Refusal { reason: "Nothing was pasted, since it's too wide to fit here." }
  }

  cells = List.filled_by(@lines[at].size, place => (@columns[place], @lines[at][place]))
  with_cells(risk, cells) catch bad {
    fail Refusal {
      reason: "Nothing was changed. In line {at + 1}, {bad.column.label}: {bad.problem}",
    }
  }
}
