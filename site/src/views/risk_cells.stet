// The register's columns, and what's drawn in each.
import fields
import icons { Icon }
import extra/data_table { Column, column }
import ../entry { Entry }
import ../figures { Millionths, average, money, percent, read_amount, read_chance }
import ../outlook
import ../precautions
import ../register { Register }
import ../risk { Risk, is_worse }
import ./causes { CauseBadge }

// `cut` and `gain` are none until they're known.
pub data Row {
  id: Size,
  title: Text,
  entry: Entry,
  has_precaution: Bool,
  is_taken: Bool,
  is_decided: Bool,
  cut: Int?,
  gain: Millionths?,
}

pub Row is fields.Fields

pub fn Row.new(register: Register, risk: Risk, cut: Int?) -> Row {
  Row {
    id: risk.id,
    title: risk.title(),
    entry: Entry.of_risk(risk),
    has_precaution: not risk.precaution.is_blank(),
    is_taken: risk.precaution.is_taken,
    is_decided: risk.precaution.is_decided,
    cut,
    gain: precautions.appraise(register, risk).map(it => Millionths.units(it.gain)),
  }
}

// The columns of money widen with the largest amount, so that no figure is cut off.
pub fn columns_for(risks: [Risk]) -> List<Column> {
  largest = risks.map(risk => max(risk.cost else 0, risk.precaution.price else 0)).max() else 0
  extra = 8 * max(money(largest).size - 4, 0)
  [
    column("entry.name", "Risk", width: 152),
    column("entry.chance", "Chance", width: 82, numeric: true),
    column("entry.cost", "Cost", width: 64 + extra, numeric: true),
    column("entry.cause", "Shared cause", width: 140),
    column("entry.precaution", "Precaution", width: 132),
    column("entry.price", "Price", sortable: false, width: 50 + extra, numeric: true),
    column("entry.chance_after", "Chance after", sortable: false, width: 92, numeric: true),
    column("entry.cost_after", "Cost after", sortable: false, width: 76 + extra / 4, numeric: true),
    column("is_taken", "Take", sortable: false, width: 48),
    column("is_decided", "Decided", sortable: false, width: 62),
    column("cut", "Reserve cut", width: 106 + extra, numeric: true),
    column("gain", "Pays for itself?", width: 128 + extra, numeric: true),
    data_table.actions_column("Remove", width: 48),
  ]
}

pub view RiskCell(row: Row, field: Str, on.toggle, on.mark, on.remove) {
  entry = row.entry

  match field {
    "entry.name" => <span class.muted={entry.name.is_empty()}>{row.title}</span>
    "entry.chance" => <Needed text={chance_shown(entry.chance)}/>
    "entry.cost" => <Needed text={amount_shown(entry.cost)}/>
    "entry.cause" => <CauseBadge cause={entry.cause} shows_chance={true}/>
    "entry.precaution" => "{entry.precaution}"
    "entry.price" => "{amount_shown(entry.price)}"
    "entry.chance_after" => <After
      text={chance_shown(entry.chance_after)}
      is_ignored={is_worse(read_chance(entry.chance_after), read_chance(entry.chance))}
    />
    "entry.cost_after" => <After
      text={amount_shown(entry.cost_after)}
      is_ignored={is_worse(read_amount(entry.cost_after), read_amount(entry.cost))}
    />
    "is_taken" => if row.has_precaution {
      <input
        type="checkbox"
        role="switch"
        tabindex="-1"
        aria-label="Take the precaution against {row.title}"
        checked={row.is_taken}
        on.change={on.toggle()}
      />
    }
    "is_decided" => if row.has_precaution {
      <input
        type="checkbox"
        class="decided"
        tabindex="-1"
        aria-label="Decided: the precaution against {row.title}"
        checked={row.is_decided}
        on.change={on.mark()}
      />
    }
    "cut" => if row.cut is some(cut) {
      <Cut cut={cut} is_taken={row.is_taken}/>
    } else if row.has_precaution {
      "…"
    }
    "gain" => if row.has_precaution { <Gain row={row}/> }
    // The second half of a double click would land on the row that has moved up.
    else => <button
      class="ghost icon small"
      tabindex="-1"
      aria-label="Remove {row.title}"
      on.click={if event.click_count < 2 { on.remove() }}
    >
      <Icon name={icons.trash_2}/>
    </button>
  }
}

view Needed(text: Str) {
  if text.is_empty() { <span class="warning">"needed"</span> } else { {text} }
}

view After(text: Str, is_ignored: Bool) {
  if is_ignored { <s class="warning">{text}</s> } else { {text} }
}

view Cut(cut: Int, is_taken: Bool) {
  largest = max(outlook.cuts.values().max() else 0, 1)

  <span class="cut" class.taken={is_taken}>
    <span class="track"><span style.width="{cut * 100 / largest}%"></span></span>
    if cut == 0 { <span class="muted">"none"</span> } else { {money(cut)} }
  </span>
}

view Gain(row: Row) {
  if row.gain?.units is some(gain) {
    match precautions.verdict(gain) {
      :pays => <span class="badge success">"Yes, by {average(gain)}"</span>
      :breaks_even => <span class="badge">"Breaks even"</span>
      :loses => <span class="badge warning">"No, {average(-gain)} short"</span>
    }
  } else if row.entry.price.is_empty() {
    <span class="warning">"needs a price"</span>
  }
}

fn chance_shown(typed: Str) -> Text { read_chance(typed).map(it => percent(it)) else "" }

fn amount_shown(typed: Str) -> Text { read_amount(typed).map(it => money(it)) else "" }
