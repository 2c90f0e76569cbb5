// A bar under the grid, which keeps the reserve in sight and weighs up the current row's
// precaution.
import browser
import ../figures { average, money }
import ../outlook
import ../precautions
import ../register { Register }
import ../risk { Risk }
import ../store
import ./scrolling

// `problem` is what's wrong with the cell that's being edited, whose own notice may be out of
// sight. `is_on_mark` says that the current cell is under Decided.
pub view Advice(id: Size?, is_on_mark: Bool, problem: Text?) {
  live weighed =
    store.register.risks.first_where(it => it.id == id and not it.precaution.is_blank())

  <footer on.mount={scrolling.keep_clear_of(element)}>
    <strong>
      if outlook.is_current and outlook.latest is some(found) {
        "Reserve {money(found.forecast.reserve)}"
      } else {
        "Working it out…"
      }
    </strong>
    <p class="advice" role="status">
      if problem is some(text) {
        <span class="danger">{text}</span>
      } else if @weighed is some(risk) {
        "{on_average(store.register, risk)} {on_reserve(risk, outlook.cuts.get(risk.id))}"
      } else {
        "Give a risk a precaution, with a price and the chance or cost that's left after it."
      }
    </p>
    if @weighed is some(risk) {
      <span class="muted wide-only">
        <kbd>"Space"</kbd>if is_on_mark { " for Decided, or" } else { " in its row, or" }
      </span>
      <button
        class="small"
        on.click={store.change(register => precautions.toggled(register, risk.id))}
      >
        if risk.precaution.is_taken { "Drop it" } else { "Take it" }
      </button>
    }
  </footer>
}

fn on_average(register: Register, risk: Risk) -> Text {
  name = if risk.precaution.name.is_empty() {
    "This precaution"
  } else {
    "“{risk.precaution.name}”"
  }

  price = risk.precaution.price else return "{name} needs a price."
  appraisal =
    precautions.appraise(register, risk) else return "This risk needs a chance and a cost."
  verdict = match precautions.verdict(appraisal.gain) {
    :pays => "pays for itself"
    :breaks_even => "just breaks even"
    :loses => "doesn't pay for itself"
  }

  saving = average(appraisal.saving, price: price)
  "{name} costs {money(price)} and saves {saving} on average, so it {verdict}."
}

fn on_reserve(risk: Risk, known_cut: Int?) -> Text {
  cut = known_cut else return ""
  if cut == 0 { return "It makes no difference to this reserve." }
  "It {if risk.precaution.is_taken { "cuts" } else { "would cut" }} the reserve by {money(cut)}."
}
