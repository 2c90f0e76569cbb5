import site
import widgets/toasts
import ./outlook
import ./views/causes { Causes }
import ./views/charts { Charts }
import ./views/risk_grid { RiskGrid }
import ./views/summary { Summary }

const config = site.Config { base: "./", wasm: ["site/src/forecast"] }

view Page() {
  <main>
    <header class="masthead">
      <hgroup>
        <h1>"Risk register"</h1>
        <p>"How much to hold back, and which precautions make it less."</p>
      </hgroup>
    </header>
    <div class="outlook panel" aria-busy={not outlook.is_current}>
      if outlook.latest is some(forecast) {
        <Summary forecast={forecast}/>
        <Charts forecast={forecast}/>
      } else {
        <p>"Working out the reserve…"</p>
      }
    </div>
    <RiskGrid/>
    <Causes/>
    <toasts.ToastList/>
  </main>
}
