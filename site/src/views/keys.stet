// What the keys do in a grid. The cursor has most of them, but it would begin an edit at Space,
// leave the grid at Tab, and stay in an edit at an arrow.
import fields
import extra/data_table/cells { Cell }
import extra/data_table/grid

pub helper listener<T: fields.Fields + Owned + Copy>(
  cursor: grid.cursor<T>,
  column_count: Size,
  on.space,
  on.enter,
) {
  // Whether the open edit began by typing over its cell.
  var is_typed_over = false

  // The next edit may begin with no key at all.
  task forget_typing {
    run while cursor.editing is none

    @is_typed_over = false
  }

  pub fn press(event: KeyEvent) {
    if event.in_text_field { return press_in_edit(event) }
    if not event.target_is_self { return }
    if event.key == " " {
      event.prevent_default()
      if not event.repeat { on.space() }
    } else if event.key == "Tab" and beside(if event.shift { -1 } else { 1 }) is some(next) {
      event.prevent_default()
      cursor.go_to(next)
    } else {
      _ = cursor.press(event)
      @is_typed_over = cursor.editing is not none and event.key is not "Enter" | "F2"
      if event.key == "Enter" and not event.repeat { on.enter() }
    }
  }

  // Tab moves along a row, and leaves the grid at either end of it.
  fn beside(step: Int) -> Cell? {
    current = try cursor.cell
    column = current.column + step
    if 0 <= column < column_count { Cell { ..current, column } } else { none }
  }

  // An arrow ends an edit just as the key does that leaves it in the same direction.
  fn press_in_edit(event: KeyEvent) {
    if not is_plain_arrow(event) { return }
    is_sideways = event.key is "ArrowLeft" | "ArrowRight"
    if is_sideways and not @is_typed_over { return }
    cursor.press_in_editor(KeyEvent {
      ..event,
      key: if is_sideways { "Tab" } else { "Enter" },
      shift: event.key is "ArrowLeft" | "ArrowUp",
    })
  }
}

// With another key held, an arrow is the field's, to select or to skip a word.
pub fn is_plain_arrow(event: KeyEvent) -> Bool {
  event.key.starts_with("Arrow") and not (event.shift or event.ctrl or event.alt or event.meta)
}
