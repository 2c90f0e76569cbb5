// All that a press of the pointer does. A press ends any edit, which can reorder the rows or bring
// up a warning, and the browser gives the rest of a click or a double click to whatever is under
// the pointer by then. So this keeps the click with what was pressed, and the page where it was.
//
// The browser takes each event in from the page to a cell, for the listeners that capture, and then
// out again. That gives this order, whose numbers are on the listeners below.
//
//     1. pointerdown      The grids stop scrolling after their current cells.
//     2. mousedown, in    The page notes what's pressed, or drops a second press that has missed it.
//     3.                  The grid notes where it is in the window.
//     4. at the cell      data_table's cursor ends any edit, goes to the cell and takes the focus.
//     5. mousedown, out   The row calls the cursor back, if ending the edit has moved it.
//     6.                  The grid takes back the scrolling of step 4.
//     7. pointermove      Once the pointer has left its place, the press is a drag and not a click.
//     8. mouseup          What was pressed gets a click if it has moved, and then any drag ends.
//     9. click, dblclick  One that has missed is dropped, and a double click is sent on.
import browser
import fields
import extra/data_table/cells { Cell }
import extra/data_table/grid
import ./scrolling { Place }

// A hand slips by up to this many pixels in a click. Any more is a drag.
const max_slip = 5.0

data Press { element: browser.Element, x: F64, y: F64 }

// In a double click, this stays the first press. It's forgotten once the pointer moves away.
var latest: Press? = none

// This is for the grids' panels and the plan's, whose buttons an edit can move too.
pub fn listen_to_page(page: HTMLElement) {
  page.on_mousedown(event => begin(event), capture: true)                        // 2
  page.on_pointermove(event => forget_if_moved(event.client_x, event.client_y))  // 7
  page.on_mouseup(event => redirect(event, "click"), capture: true)              // 8
  page.on_click(event => drop_if_missed(event), capture: true)                   // 9
  page.on_dblclick(event => {                                                    // 9
    drop_if_missed(event)
    redirect(event, "dblclick")
  }, capture: true)
}

pub helper in_grid<T: fields.Fields + Owned + Copy>(
  cursor: grid.cursor<T>,
  scroll: scrolling.keeper,
) {
  var before_press: Place? = none

  // `box` is the element in which the grid's table scrolls.
  pub fn listen(box: HTMLElement) {
    window.on_pointerdown(_ => scroll.stop_following())                                  // 1
    box.on_mousedown(_ => @before_press = Place(box), capture: true)                     // 3
    box.on_mousedown(_ => if @before_press is some(place) { scroll.hold_still(place) })  // 6

    // The cursor takes any cell that the pointer enters for a drag, even one that came to it. So
    // `drag_over` tells it instead.
    box.on_pointerenter(event => event.stop_propagation(), capture: true)  // 7

    // A tap's pointerup comes before the mousedown that begins a drag, so it couldn't end one.
    window.on_mouseup(_ => cursor.end_drag())  // 8
  }

  // Step 5, at a mousedown in the row that has this key.
  pub fn stay_with(key: Str, event: PointerEvent) {
    (some(current), some(line)) =
      (cursor.cell, cursor.lines.find_where(it => cursor.key_of(it) == key)) else return
    if event.button == 0 and line != current.line {
      cursor.go_to(Cell { ..current, line }, extend: event.shift)
    }
  }

  // Step 7, at a pointermove in this line.
  pub fn drag_over(line: Size, event: PointerEvent) {
    if is_resting(event.client_x, event.client_y) { return }
    under = browser.event_of(event.handle)?.target_element?.closest("td") else return
    cursor.drag_to(Cell { line, column: under.cell_index }, event)
  }
}

// Whether the pointer has stayed where it was last pressed.
fn is_resting(x: F64, y: F64) -> Bool {
  @latest is some(press) and max((x - press.x).abs(), (y - press.y).abs()) <= max_slip
}

fn forget_if_moved(x: F64, y: F64) {
  if not is_resting(x, y) { @latest = none }
}

fn begin(event: MouseEvent) {
  if event.detail > 1 and missed_by(event) is not none { return drop(event) }
  pressed =
    event.target_element?.closest(":is(.risks, .planner, .causes) :is(td, button, input, a)")
  @latest = pressed.map(element => Press { element, x: event.client_x, y: event.client_y })
}

// What was pressed, if it has since moved from under the pointer. A click by a key has no count.
fn missed_by(event: MouseEvent) -> browser.Element? {
  pressed = (try @latest).element
  is_same_click =
    event.button == 0 and event.detail > 0 and is_resting(event.client_x, event.client_y)
  has_moved = pressed.is_connected and not pressed.contains(event.target_element)
  if is_same_click and has_moved { pressed } else { none }
}

fn drop_if_missed(event: MouseEvent) {
  if missed_by(event) is not none { drop(event) }
}

fn drop(event: MouseEvent) {
  event.prevent_default()
  event.stop_propagation()
}

action redirect(event: MouseEvent, name: Str) {
  overlap if running

  pressed = missed_by(event) else return
  _ = await pressed.dispatch_event(
    MouseEvent(name, bubbles: true, cancelable: true, shift_key: event.shift_key)
  )
}
