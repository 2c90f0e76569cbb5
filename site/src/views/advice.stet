// A bar under the grid, which keeps the reserve in sight and weighs up the current row's
// precaution.
import ../figures { average, money }
import ../outlook
import ../precautions
import ../register { Register }
import ../risk { Risk }
import ../store

pub view Advice(id: Size?) {
  <footer>
    <strong>
      if outlook.is_current and outlook.latest is some(forecast) {
        "Reserve {money(forecast.reserve)}"
      } else {
        "Working it out…"
      }
    </strong>
    <p class="advice" role="status">
      if store.register.risks.first_where(it => it.id == id) is some(risk)
          and not risk.precaution.is_blank() {
        "{on_average(store.register, risk)} {on_reserve(risk, outlook.cuts.get(risk.id))}"
      } else {
        "Give a risk a precaution, with a price and the chance or cost that's left after it."
      }
    </p>
    <p class="keys muted wide-only"><kbd>"Space"</kbd>" takes or drops it"</p>
  </footer>
}

fn on_average(register: Register, risk: Risk) -> Text {
  name = if risk.precaution.name.is_empty() {
    "This precaution"
  } else {
    "“{risk.precaution.name}”"
  }

  price = risk.precaution.price else return "{name} needs a price."
  appraisal =
    precautions.appraise(register, risk) else return "This risk needs a chance and a cost."
  verdict = match precautions.verdict(appraisal.gain) {
    :pays => "pays for itself"
    :breaks_even => "just breaks even"
    :loses => "doesn't pay for itself"
  }

  "{name} costs {money(price)} and saves {average(appraisal.saving)} on average, so it {verdict}."
}

fn on_reserve(risk: Risk, known_cut: Int?) -> Text {
  cut = known_cut else return ""
  if cut == 0 { return "It makes no difference to this reserve." }
  "It {if risk.precaution.is_taken { "cuts" } else { "would cut" }} the reserve by {money(cut)}."
}
