import widgets/toasts
import ./outlook
import ./views/causes { Causes }
import ./views/charts { Charts }
import ./views/risk_grid { RiskGrid }
import ./views/summary { Summary }

view Page() {
  <main>
    <header class="masthead">
      <hgroup>
        <h1>"Risk register"</h1>
        <p>"How much to hold back, and which precautions make it less."</p>
      </hgroup>
    </header>
    <div class="outlook panel">
      <Summary forecast={outlook.latest}/>
      <Charts forecast={outlook.latest}/>
    </div>
    <RiskGrid/>
    <Causes/>
    <toasts.ToastList/>
  </main>
}
