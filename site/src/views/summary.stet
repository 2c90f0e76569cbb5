// The reserve, the confidence that it's for, and the figures that put it in proportion.
import ../averages { average_loss }
import ../figures { average, money, percent, percent_digits, read_chance }
import ../forecast { Forecast }
import ../odds { Chance }
import ../outlook
import ../precautions { total_price }
import ../rounding { Rounding }
import ../store

const usual_confidences: List<Chance> = [500, 800, 900, 950, 990]

pub view Summary() {
  <section class="summary" aria-label="Reserve">
    if outlook.latest is some(found) {
      <Reserve forecast={found.forecast}/>
    } else {
      <p>"Working out the reserve…"</p>
    }
    <Confidence/>
    if outlook.latest is some(found) { <Proportions forecast={found.forecast}/> }
  </section>
}

view Reserve(forecast: Forecast) {
  <div>
    <h2>"Reserve for {percent(forecast.confidence)} confidence"</h2>
    <p class="reserve" aria-live="polite">{money(forecast.reserve)}</p>
    if forecast.rounding != :exact { <Rounded forecast={forecast}/> }
    <p class="comparison muted">{comparison(forecast)}</p>
  </div>
}

view Rounded(forecast: Forecast) {
  <div class="rounded muted">
    if forecast.reserve > forecast.exact_reserve {
      <p>"Rounded up from {money(forecast.exact_reserve)}."</p>
    }
    if forecast.reserve % forecast.rounding.step != 0 {
      <p>"It stops at the sum of all the costs."</p>
    }
  </div>
}

view Proportions(forecast: Forecast) {
  price = total_price(forecast.register)

  <dl>
    <div><dt>"Precautions cost"</dt><dd>{money(price)}</dd></div>
    <div><dt>"Reserve + precautions"</dt><dd>{money(forecast.reserve + price)}</dd></div>
    <div><dt>"Average loss"</dt><dd>{average(average_loss(forecast.register))}</dd></div>
    <div><dt>"Worst case"</dt><dd>{money(forecast.worst)}</dd></div>
  </dl>
}

fn comparison(forecast: Forecast) -> Text {
  taken = forecast.register.risks.count(it => it.precaution.is_taken)
  if taken == 0 { return "With no precautions taken." }
  precautions = taken.with_noun("precaution", "precautions")
  if forecast.reserve == forecast.bare_reserve { return "No lower for taking {precautions}." }
  "Down from {money(forecast.bare_reserve)}, thanks to {precautions}."
}

fn choose(chosen: Chance?) {
  confidence = chosen else return store.explain("Enter a percentage from 0 to 100, such as 97.5.")
  store.set_confidence(confidence)
}

view Confidence() {
  <div class="confidence">
    <input
      type="range"
      aria-label="Confidence"
      aria-valuetext={percent(store.confidence)}
      min="500"
      max="995"
      step="5"
      value={store.confidence}
      on.input={choose(value)}
    />
    <div class="choices">
      <div class="segmented" role="group" aria-label="Usual confidences">
        for usual in usual_confidences {
          <button aria-pressed={usual == store.confidence} on.click={choose(usual)}>
            {percent(usual)}
          </button>
        }
      </div>
      <div class="input">
        <input
          aria-label="Confidence in percent"
          inputmode="decimal"
          value={percent_digits(store.confidence)}
          on.change={choose(read_chance(value))}
        />
        "%"
      </div>
    </div>
    <RoundingChoice/>
  </div>
}

view RoundingChoice() {
  <div class="rounding">
    <label for="rounding">"Round up to"</label>
    <select id="rounding" value={store.rounding} on.change={store.set_rounding(value)}>
      for rounding in Rounding.all {
        <option value={rounding.name}>{rounding.label}</option>
      }
    </select>
  </div>
}
