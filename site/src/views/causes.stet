// The shared causes that the risks name, where each one is given its chance.
import fields
import extra/data_table { Column, column }
import extra/data_table/grid
import ../averages { average_of }
import ../edits
import ../entry { ChanceText, chance_text }
import ../figures { Millionths, average, percent, read_chance }
import ../spelling { tidy }
import ../register { Register }
import ../store
import ./grid_news
import ./sheet { Sheet }

data CauseRow { name: Text, chance: ChanceText, risks: Text, average: Millionths }
CauseRow is fields.Fields

fn CauseRow.new(register: Register, name: Str) -> CauseRow {
  risks = register.risks.filter(risk => risk.cause == name)
  CauseRow {
    name,
    chance: chance_text(register.cause_chances.get(name)),
    risks: risks.map(risk => risk.title()).join(", "),
    average: Millionths.units(risks.sum(risk => average_of(register, risk.threat()))),
  }
}

const columns: List<Column> = [
  column("name", "Cause", sortable: false, width: 170),
  column("chance", "Chance", sortable: false, width: 88, numeric: true),
  column("average", "Average loss", sortable: false, width: 110, numeric: true),
  column("risks", "Must happen before", sortable: false, width: 300),
]

pub view Causes() {
  live rows = edits.causes(store.register.risks).map(name => CauseRow(store.register, name))
  live table =
    data_table.table(@rows, row => store.edition.key_of_cause(row.name), columns, is_paged: false)
  live cursor = grid.cursor(
    @table,
    can_edit: (_, field) => field is "name" | "chance",
    on.edit: store.change(register => edited(register, value)),
  )
  live news = grid_news.line(@cursor, store.edition.replacements)

  <section class="panel causes" id="causes">
    <div>
      <h2>"Shared causes"</h2>
      <p class="muted">
        "A risk with a cause can strike only after it, so risks that share one tend to strike together. "
        "A 60% risk with a 30% cause has an 18% chance overall."
      </p>
    </div>
    <div>
      if @rows.is_empty() {
        <p class="empty">"To add a cause, type its name in a risk's Shared cause cell."</p>
      } else {
        <Sheet
          table={@table}
          cursor={@cursor}
          label="Shared causes"
          news={@news.text}
          on.paste={@cursor.paste(value)}
        >
          view cell(row, field) {
            match field {
              "name" => <CauseBadge cause={row.name}/>
              "chance" => if read_chance(row.chance) is some(chance) {
                {percent(chance)}
              } else {
                <span class="warning">"needed"</span>
              }
              "average" => "{average(row.average.units)}"
              else => <span class="muted">{row.risks}</span>
            }
          }
          view editor(editing) { <grid.Editor cursor={@cursor} editing={editing}/> }
        </Sheet>
      }
    </div>
  </section>
}

fn edited(take register: Register, changes: [grid.Edit<CauseRow>]) -> Register {
  for change in changes {
    if change.fields.has("chance") {
      register =
        edits.with_cause_chance(register, change.before.name, read_chance(change.after.chance))
    }

    if change.fields.has("name") {
      register = edits.with_cause_renamed(register, change.before.name, tidy(change.after.name))
    }
  }

  register
}

// A cause has the same color wherever it's named.
pub view CauseBadge(cause: Str, shows_chance: Bool = false) {
  place = edits.causes(store.register.risks).find(cause) else return

  <span class="badge hue-{place % 6 + 1}">
    {cause}
    if shows_chance and store.register.cause_chances.get(cause) is some(chance) {
      " {percent(chance)}"
    }
  </span>
}
