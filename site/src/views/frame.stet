// The frame that the charts share. It's laid out in percentages, so its text never shrinks.
import ../figures { money }
import ../forecast { Forecast }
import ../plot { Scale, percent_of }

// `labels` go up the side, from the bottom. The amounts along the bottom run from `start` to `end`,
// and `on.point` has the one under the pointer.
pub view Frame(
  forecast: Forecast,
  start: Int,
  end: Size,
  labels: [Text],
  description: Str,
  children: view(),
  on.point: Size?,
) {
  fn point(event: PointerEvent) {
    amount = F64(start) + event.x / event.width * F64(end - start)
    on.point(amount.ceil().to_int_clamped(0, end))
  }

  reserve_at = percent_of(forecast.reserve - start, end - start)

  <div
    class="frame"
    role="img"
    aria-label={description}
    on.pointerdown={point(event)}
    on.pointermove={point(event)}
    on.pointerleave={on.point(none)}
  >
    for at, label in labels key at {
      <div class="level" style.bottom="{percent_of(at, labels.size - 1)}%">
        <span>{label}</span>
      </div>
    }
    for mark in Scale(end, 6).marks() if mark <= end {
      <span class="mark" style.left="{percent_of(mark - start, end - start)}%">{money(mark)}</span>
    }
    children()
    <div class="reserve-line" class.flipped={reserve_at > 60.0} style.left="{reserve_at}%">
      <span>"Reserve {money(forecast.reserve)}"</span>
    </div>
  </div>
}

pub view Caption(text: Str, forecast: Forecast) {
  <figcaption>
    <span class="reading">{text}</span>
    <ul>
      <li class="covered">"Covered"</li>
      <li class="beyond">"Over the reserve"</li>
      if forecast.has_precautions() { <li class="bare">"With no precautions"</li> }
    </ul>
  </figcaption>
}
