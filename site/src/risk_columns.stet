// What each column of the risks' grid is, and how what's put in its cells changes a risk.
import fields
import ./entry { Entry }
import ./risk { Risk }

// A column is typed into a field of the risk's Entry, shows another field of the grid's Row, or has
// just a button.
pub type Source = typed(Text) | shown(Text) | button

pub table RiskColumn | label: Str         | source: Source         | is_figure: Bool | sorts: Bool {
  risk               | "Risk"             | :typed("name")         | false           | true
  chance             | "Chance"           | :typed("chance")       | true            | true
  cost               | "Cost"             | :typed("cost")         | true            | true
  cause              | "Shared cause"     | :typed("cause")        | false           | true
  precaution         | "Precaution"       | :typed("precaution")   | false           | true
  price              | "Price"            | :typed("price")        | true            | false
  chance_after       | "Chance after"     | :typed("chance_after") | true            | false
  cost_after         | "Cost after"       | :typed("cost_after")   | true            | false
  taken              | "Take"             | :shown("is_taken")     | false           | false
  decided            | "Decided"          | :shown("is_decided")   | false           | false
  cut                | "Reserve cut"      | :shown("cut")          | true            | true
  gain               | "Pays for itself?" | :shown("gain")         | true            | true
  remove             | "Remove"           | :button                | false           | false
}

pub fn RiskColumn.is_typed(self) -> Bool { @source is :typed(_) }

// data_table knows a column by the path to its field in a Row.
pub fn RiskColumn.field(self) -> Text {
  match @source {
    :typed(name) => "entry.{name}"
    :shown(name) => name
    :button => "actions"
  }
}

const by_field: Map<Text, RiskColumn> = Map.of(RiskColumn.all, it => (it.field(), it))

pub fn RiskColumn.of_field(field: Str) -> RiskColumn {
  by_field.get(field) else panic("the grid has no other columns")
}

pub data BadCell { column: RiskColumn, problem: Text }

// Every edit, paste and Delete changes a risk here. Its other cells stay as they are, as do its id
// and whether its precaution is taken or decided. A column that isn't typed in is skipped.
pub fn with_cells(risk: Risk, cells: [(RiskColumn, Text)]) -> Risk fails BadCell {
  var texts = Entry.of_risk(risk).cells()
  for (column, text) in cells {
    if column.source is :typed(name) { texts[name] = text }
  }

  entry = fields.read<Entry>(texts) else fail first_bad_cell(texts)
  entry.to_risk(risk.id, risk.precaution.is_taken, risk.precaution.is_decided)
}

fn first_bad_cell(texts: Map<Text, Text>) -> BadCell {
  for field in fields.inspect<Entry>(texts) {
    problem = field.problem else continue
    column = RiskColumn.all.first_where(it => it.source == :typed(field.name)) else continue
    return BadCell { column, problem: "{problem}" }
  }

  panic("each of an Entry's fields has a column")
}
