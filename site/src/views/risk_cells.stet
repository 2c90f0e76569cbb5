// The register's columns, and what's drawn in each.
import fields
import icons { Icon }
import extra/data_table { Column, column }
import ../edits
import ../entry { Entry }
import ../figures { money, percent, read_amount, read_chance }
import ../register { Register }
import ../risk { Risk, is_worse }
import ../store

pub data Row { id: Size, entry: Entry, is_taken: Bool }
pub Row is fields.Fields

pub fn Row.new(risk: Risk) -> Row {
  Row { id: risk.id, entry: Entry.of_risk(risk), is_taken: risk.precaution.is_taken }
}

pub fn Row.title(self) -> Text {
  if @entry.name.is_empty() { "Unnamed risk" } else { @entry.name }
}

pub const columns: List<Column> = [
  column("entry.name", "Risk", width: 180),
  column("entry.chance", "Chance", width: 90, numeric: true),
  column("entry.cost", "Cost", width: 90, numeric: true),
  column("entry.cause", "Shared cause", width: 150),
  column("entry.precaution", "Precaution", width: 160),
  column("entry.price", "Price", width: 80, numeric: true),
  column("entry.chance_after", "Chance after", width: 110, numeric: true),
  column("entry.cost_after", "Cost after", width: 100, numeric: true),
  data_table.actions_column("Remove", width: 48),
]

pub view RiskCell(row: Row, field: Str, on.remove) {
  entry = row.entry

  match field {
    "entry.name" => <span class.muted={entry.name.is_empty()}>{row.title()}</span>
    "entry.chance" => <Needed text={chance_shown(entry.chance)}/>
    "entry.cost" => <Needed text={amount_shown(entry.cost)}/>
    "entry.cause" => "{entry.cause}"
    "entry.precaution" => "{entry.precaution}"
    "entry.price" => "{amount_shown(entry.price)}"
    "entry.chance_after" => <After
      text={chance_shown(entry.chance_after)}
      is_ignored={is_worse(read_chance(entry.chance_after), read_chance(entry.chance))}
    />
    "entry.cost_after" => <After
      text={amount_shown(entry.cost_after)}
      is_ignored={is_worse(read_amount(entry.cost_after), read_amount(entry.cost))}
    />
    else => <button
      class="ghost icon small"
      tabindex="-1"
      aria-label="Remove {row.title()}"
      on.click={on.remove()}
    >
      <Icon name={icons.trash_2}/>
    </button>
  }
}

view Needed(text: Str) {
  if text.is_empty() { <span class="warning">"needed"</span> } else { {text} }
}

view After(text: Str, is_ignored: Bool) {
  if is_ignored { <s class="warning">{text}</s> } else { {text} }
}

fn chance_shown(typed: Str) -> Text { read_chance(typed).map(it => percent(it)) else "" }

fn amount_shown(typed: Str) -> Text { read_amount(typed).map(it => money(it)) else "" }
