// Keeps a click with whatever was pressed in the grids' panels, or the plan's. A press ends any
// edit, which can reorder the rows or bring up a warning, and the browser gives the rest of a click
// or a double click to whatever is under the pointer by then.
import browser

// A hand slips by up to this many pixels in a click. Any more is a drag.
const max_slip = 5.0

data Press { element: browser.Element, x: F64, y: F64 }

// In a double click, this stays the first press. It's forgotten once the pointer moves away.
var latest: Press? = none

pub fn listen(page: HTMLElement) {
  page.on_mousedown(event => begin(event), capture: true)
  page.on_pointermove(event => if not is_resting(event.client_x, event.client_y) { @latest = none })
  page.on_mouseup(event => redirect(event, "click"), capture: true)
  page.on_click(event => if missed_by(event) is not none { drop(event) }, capture: true)
  page.on_dblclick(event => {
    if missed_by(event) is not none { drop(event) }
    redirect(event, "dblclick")
  }, capture: true)
}

// Whether the pointer has stayed where it was last pressed.
pub fn is_resting(x: F64, y: F64) -> Bool {
  @latest is some(press) and max((x - press.x).abs(), (y - press.y).abs()) <= max_slip
}

fn begin(event: MouseEvent) {
  if event.detail > 1 and missed_by(event) is not none { return drop(event) }
  pressed =
    event.target_element?.closest(":is(.risks, .planner, .causes) :is(td, button, input, a)")
  @latest = pressed.map(element => Press { element, x: event.client_x, y: event.client_y })
}

// What was pressed, if it has since moved from under the pointer. A click by a key has no count.
fn missed_by(event: MouseEvent) -> browser.Element? {
  pressed = (try @latest).element
  is_same_click =
    event.button == 0 and event.detail > 0 and is_resting(event.client_x, event.client_y)
  has_moved = pressed.is_connected and not pressed.contains(event.target_element)
  if is_same_click and has_moved { pressed } else { none }
}

fn drop(event: MouseEvent) {
  event.prevent_default()
  event.stop_propagation()
}

action redirect(event: MouseEvent, name: Str) {
  overlap if running

  pressed = missed_by(event) else return
  _ = await pressed.dispatch_event(
    MouseEvent(name, bubbles: true, cancelable: true, shift_key: event.shift_key)
  )
}
