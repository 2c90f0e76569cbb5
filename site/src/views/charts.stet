// The ways to look at the range of losses.
import widgets/tabs
import ../forecast { Forecast }
import ./curve { Curve }
import ./histogram { Histogram }
import ./totals { Totals }

table Chart | label: Str {
  histogram | "Range of losses"
  curve     | "Confidence curve"
  totals    | "Every total"
}

pub view Charts(forecast: Forecast) {
  var shown = Chart.histogram

  <section>
    <tabs.Tabs
      id="charts"
      aria-label="Charts"
      items={Chart.all}
      selected={@shown}
      on.select={@shown = value}
    >
      view label(chart) { {chart.label} }
    </tabs.Tabs>
    <tabs.Panel id="charts">
      match @shown {
        _ if forecast.register.risks.all(risk => not risk.is_complete()) => <p class="empty">
          "The range of losses appears here once a risk has a chance and a cost."
        </p>
        :histogram => <Histogram forecast={forecast}/>
        :curve => <Curve forecast={forecast}/>
        :totals => <Totals forecast={forecast}/>
      }
    </tabs.Panel>
  </section>
}
