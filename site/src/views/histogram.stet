// The chance of each range of totals, as bars.
import ../estimate { whole }
import ../figures { money, percent }
import ../forecast { Forecast }
import ../odds { certain }
import ../plot { Bar, Scale, percent_of }
import ./frame { Caption, Frame }

pub view Histogram(forecast: Forecast) {
  var pointed_at: Size? = none
  live scale = plot.loss_scale(forecast)
  live bars = plot.bars(forecast, @scale)
  live tallest = @bars.map(bar => max(bar.chance, bar.bare)).max() else 0
  live heights = Scale(@tallest.ceil_div(whole / certain), 5)
  live pointed = if @pointed_at is some(amount) {
    @bars.first_where(bar => amount <= bar.high)
  } else {
    none
  }

  top = @heights.end() * (whole / certain)

  <figure>
    <Frame
      forecast={forecast}
      start={-@scale.step}
      end={@scale.end()}
      labels={@heights.marks().map(mark => percent(mark))}
      description="The chance of each range of total losses"
      on.point={@pointed_at = value}
    >
      if forecast.has_precautions() {
        <svg viewBox="0 0 {@bars.size} 100" preserveAspectRatio="none">
          <polyline class="bare" points={plot.bare_outline(@bars, top)}/>
        </svg>
      }
      <div class="bars">
        for at, bar in @bars key at {
          <div class="bar" class.pointed={@pointed == bar}>
            <div class="beyond" style.height="{percent_of(bar.chance - bar.covered, top)}%"></div>
            <div class="covered" style.height="{percent_of(bar.covered, top)}%"></div>
          </div>
        }
      </div>
    </Frame>
    <Caption
      forecast={forecast}
      text={if @pointed is some(bar) { reading(forecast, bar) } else { overview(forecast, @scale) }}
    />
  </figure>
}

fn reading(forecast: Forecast, bar: Bar) -> Text {
  range = if bar.low == bar.high { money(bar.low) } else { "{money(bar.low)} to {money(bar.high)}" }
  "Chance of losing {range}: {forecast.chance_text(bar.low, bar.high)}."
}

fn overview(forecast: Forecast, scale: Scale) -> Text {
  over = "Chance of going over the reserve: {forecast.chance_text(forecast.reserve + 1, forecast.worst)}."
  if forecast.worst <= scale.end() { return over }
  "{over} Beyond this chart: {forecast.chance_text(scale.end() + 1, forecast.worst)}."
}
