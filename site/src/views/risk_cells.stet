// How wide the risks' columns are, and what's drawn in each.
import fields
import icons { Icon }
import extra/data_table { Column }
import ../entry { Entry }
import ../figures { Millionths, average, money, percent, read_amount, read_chance }
import ../outlook
import ../precautions
import ../register { Register }
import ../risk { Risk, is_worse }
import ../risk_columns { RiskColumn }
import ./causes { CauseBadge }

// `cut` and `gain` are none until they're known.
pub data Row {
  id: Size,
  title: Text,
  entry: Entry,
  has_precaution: Bool,
  is_taken: Bool,
  is_decided: Bool,
  cut: Int?,
  gain: Millionths?,
}

pub Row is fields.Fields

pub fn Row.new(register: Register, risk: Risk, cut: Int?) -> Row {
  Row {
    id: risk.id,
    title: risk.title(),
    entry: Entry.of_risk(risk),
    has_precaution: not risk.precaution.is_blank(),
    is_taken: risk.precaution.is_taken,
    is_decided: risk.precaution.is_decided,
    cut,
    gain: precautions.appraise(register, risk).map(it => Millionths.units(it.gain)),
  }
}

// The columns of money widen with the largest amount, so that no figure is cut off.
pub fn columns_for(risks: [Risk]) -> List<Column> {
  largest = risks.map(risk => max(risk.cost else 0, risk.precaution.price else 0)).max() else 0
  extra = 8 * max(money(largest).size - 4, 0)
  RiskColumn.all.map(it => drawn(it, width_of(it, extra)))
}

fn drawn(column: RiskColumn, width: data_table.Width) -> Column {
  if column.source == :button { return data_table.actions_column(column.label, width: width) }
  data_table.column(
    column.field(),
    column.label,
    sortable: column.sorts,
    width: width,
    numeric: column.is_figure,
  )
}

fn width_of(column: RiskColumn, extra: Int) -> Int {
  match column {
    :risk => 152
    :chance => 82
    :cost => 64 + extra
    :cause => 140
    :precaution => 132
    :price => 50 + extra
    :chance_after => 92
    :cost_after => 76 + extra / 4
    :taken | :remove => 48
    :decided => 62
    :cut => 106 + extra
    :gain => 128 + extra
  }
}

pub view RiskCell(row: Row, column: RiskColumn, on.toggle, on.mark, on.remove) {
  entry = row.entry

  match column {
    :risk => <span class.muted={entry.name.is_empty()}>{row.title}</span>
    :chance => <Needed text={chance_shown(entry.chance)}/>
    :cost => <Needed text={amount_shown(entry.cost)}/>
    :cause => <CauseBadge cause={entry.cause} shows_chance={true}/>
    :precaution => "{entry.precaution}"
    :price => "{amount_shown(entry.price)}"
    :chance_after => <After
      text={chance_shown(entry.chance_after)}
      is_ignored={is_worse(read_chance(entry.chance_after), read_chance(entry.chance))}
    />
    :cost_after => <After
      text={amount_shown(entry.cost_after)}
      is_ignored={is_worse(read_amount(entry.cost_after), read_amount(entry.cost))}
    />
    :taken => if row.has_precaution {
      <input
        type="checkbox"
        role="switch"
        tabindex="-1"
        aria-label="Take the precaution against {row.title}"
        checked={row.is_taken}
        on.change={on.toggle()}
      />
    }
    :decided => if row.has_precaution {
      <input
        type="checkbox"
        class="decided"
        tabindex="-1"
        aria-label="Decided: the precaution against {row.title}"
        checked={row.is_decided}
        on.change={on.mark()}
      />
    }
    :cut => if row.cut is some(cut) {
      <Cut cut={cut} is_taken={row.is_taken}/>
    } else if row.has_precaution {
      "…"
    }
    :gain => if row.has_precaution { <Gain row={row}/> }
    // The second half of a double click would land on the row that has moved up.
    :remove => <button
      class="ghost icon small"
      tabindex="-1"
      aria-label="Remove {row.title}"
      on.click={if event.click_count < 2 { on.remove() }}
    >
      <Icon name={icons.trash_2}/>
    </button>
  }
}

view Needed(text: Str) {
  if text.is_empty() { <span class="warning">"needed"</span> } else { {text} }
}

view After(text: Str, is_ignored: Bool) {
  if is_ignored { <s class="warning">{text}</s> } else { {text} }
}

view Cut(cut: Int, is_taken: Bool) {
  largest = max(outlook.cuts.values().max() else 0, 1)

  <span class="cut" class.taken={is_taken}>
    <span class="track"><span style.width="{cut * 100 / largest}%"></span></span>
    if cut == 0 { <span class="muted">"none"</span> } else { {money(cut)} }
  </span>
}

view Gain(row: Row) {
  if row.gain?.units is some(gain) {
    match precautions.verdict(gain) {
      :pays => <span class="badge success">"Yes, by {average(gain)}"</span>
      :breaks_even => <span class="badge">"Breaks even"</span>
      :loses => <span class="badge warning">"No, {average(-gain)} short"</span>
    }
  } else if row.entry.price.is_empty() {
    <span class="warning">"needs a price"</span>
  }
}

fn chance_shown(typed: Str) -> Text { read_chance(typed).map(it => percent(it)) else "" }

fn amount_shown(typed: Str) -> Text { read_amount(typed).map(it => money(it)) else "" }
