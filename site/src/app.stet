import browser
import site
import widgets/shortcuts
import widgets/toasts
import widgets/tooltips
import ./outlook
import ./store
import ./views/causes { Causes }
import ./views/charts { Charts }
import ./views/planner { Planner }
import ./views/presses
import ./views/replacing
import ./views/risk_grid { RiskGrid }
import ./views/summary { Summary }
import ./views/toolbar { Toolbar }

const config = site.Config { base: "./", wasm: ["site/src/forecast"] }

view Page() {
  var listener = shortcuts.Listener()

  <main
    on.mount={presses.listen_to_page(element)}
    on.keydown={if @listener.press(event, toolbar.commands) is some(id) { toolbar.run(id) }}
    on.paste={risk_grid.paste_if_empty(event)}
  >
    <header class="masthead">
      <hgroup>
        <h1>"Risk register"</h1>
        <p>"How much to hold back, and which precautions make it less."</p>
      </hgroup>
      <Toolbar/>
    </header>
    if store.is_unreadable {
      <p class="alert danger">
        "The register saved in this browser couldn't be read, so this is the example."
      </p>
    }
    <div class="outlook panel" aria-busy={not outlook.is_current}>
      <Summary/>
      if outlook.latest is some(found) { <Charts forecast={found.forecast}/> }
    </div>
    <RiskGrid/>
    <Planner/>
    <Causes/>
    <replacing.Question/>
    <toasts.ToastList/>
    <tooltips.Tooltips/>
  </main>
}
