// How much confidence each possible reserve would buy.
import ../figures { money }
import ../forecast { Forecast }
import ../plot
import ./frame { Caption, Frame }

pub view Curve(forecast: Forecast) {
  var pointed_at: Size? = none
  live end = plot.loss_scale(forecast).end()
  live covered = plot.staircase(forecast.spread, 0, forecast.reserve)
  live beyond = plot.staircase(forecast.spread, forecast.reserve, @end)
  live bare = plot.staircase(forecast.bare_spread, 0, @end)

  amount = min(@pointed_at else forecast.reserve, @end)
  height = plot.curve_height(forecast.spread, amount)

  <figure>
    <Frame
      forecast={forecast}
      start={0}
      end={@end}
      labels={["0%", "25%", "50%", "75%", "100%"]}
      description="The confidence that each reserve would give"
      on.point={@pointed_at = value}
    >
      <svg viewBox="0 0 {@end} 1000" preserveAspectRatio="none">
        <polygon class="covered" points="0,0 {@covered} {forecast.reserve},0"/>
        <polyline class="covered" points={@covered}/>
        <polyline class="beyond" points={@beyond}/>
        if forecast.has_precautions() { <polyline class="bare" points={@bare}/> }
        <line class="dot" x1={amount} x2={amount} y1={height} y2={height}/>
      </svg>
    </Frame>
    <Caption
      forecast={forecast}
      text="Chance that {money(amount)} is enough: {forecast.chance_text(0, amount)}."
    />
  </figure>
}
