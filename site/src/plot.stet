// The scales and the bars of the charts.
import ./estimate { whole }
import ./forecast { Forecast }
import ./spread { Spread }

const min_bars = 20
const max_bars = 70

// A scale that runs from 0 to `step * count`.
pub data Scale { step: Size, count: Size } where step > 0 and count > 0

// The finest scale that reaches `most` in at most `max_count` steps of 1, 2, 5, 10 and so on.
pub fn Scale.new(most: Size, max_count: Size) -> Scale {
  require max_count > 0
  claim result.step * result.count >= most and result.count <= max_count

  var unit = 1
  loop {
    for step in [unit, 2 * unit, 5 * unit] {
      count = max(most.ceil_div(step), 1)
      if count <= max_count { return Scale { step, count } }
    }

    unit *= 10
  }
}

pub fn Scale.end(self) -> Size { @step * @count }

pub fn Scale.marks(self) -> List<Size> { List<Size>.filled_by(@count + 1, at => at * @step) }

// This goes by the losses with no precautions, so that it holds still while they're toggled. It
// leaves out their last thousandth, whose long tail would squeeze the rest into a corner.
pub fn loss_scale(forecast: Forecast) -> Scale {
  nearly_all = forecast.bare_spread.within.partition_point(share => share < whole - whole / 1000)
  Scale(max(max(nearly_all, forecast.bare_reserve), min_bars), max_bars)
}

// The chance of a total from `low` to `high`. `covered` is the part that the reserve would pay for,
// and `bare` is the chance with no precautions.
pub data Bar { low: Size, high: Size, chance: Int, covered: Int, bare: Int }

// The first bar is for losing nothing at all.
pub fn bars(forecast: Forecast, scale: Scale) -> List<Bar> {
  scale.marks().map(high => {
    low = max(high - scale.step + 1, 0)
    Bar {
      low,
      high,
      chance: forecast.spread.chance_between(low, high),
      covered: forecast.spread.chance_between(low, min(high, forecast.reserve)),
      bare: forecast.bare_spread.chance_between(low, high),
    }
  })
}

// One line around the bars as they'd be with no precautions, as SVG's points. Each bar is 1 wide,
// and a chance of `top` is 100 high.
pub fn bare_outline(bars: [Bar], top: Int) -> Text {
  var points = "0,0"
  for at, bar in bars {
    height = percent_of(bar.bare, top).to_fixed(2).without_trailing_zeros()
    points.add(" {at},{height} {at + 1},{height}")
  }

  "{points} {bars.size},0"
}

// The chance of losing no more than `amount`, in thousandths of the chart's height.
pub fn curve_height(spread: Spread, amount: Size) -> Int {
  spread.chance_between(0, amount) / (whole / 1000)
}

// The corners of that curve, as SVG's points. A long one is sampled at about every pixel.
pub fn staircase(spread: Spread, from: Size, to: Size) -> Text {
  var height = curve_height(spread, from), points = "{from},{height}"
  samples = min(to - from, 800)
  for sample in 1..=samples {
    amount = from + (to - from) * sample / samples
    next = curve_height(spread, amount)
    if next != height { points.add(" {amount},{height} {amount},{next}") }
    height = next
  }

  "{points} {to},{height}"
}

pub fn percent_of(part: Int, all: Int) -> F64 { F64(part) * 100.0 / F64(all) }
