// Takes the place of data_table's Grid, which keeps the space bar for itself. The header, the rows,
// the editor and the cursor are still the package's.
import browser
import fields
import router
import extra/data_table
import extra/data_table/cells { Cell }
import extra/data_table/grid
import ./presses
import ./scrolling

pub view Sheet<T: fields.Fields + Owned + Copy>(
  table: data_table.table<T>,
  cursor: grid.cursor<T>,
  label: Str,
  news: Str,
  cell: view(T, Text),
  editor: view(grid.Editing<T>),
  on.space,
  on.enter,
  on.paste: TextEvent,
) {
  var is_typed_over = false
  live current_id = cursor.cell.map(current => cursor.id_of(current))
  live scroll = scrolling.keeper(cursor.cell, @current_id, cursor.editing is not none)

  task guard_edit {
    run while cursor.editing is not none

    await router.ask_before_leaving("Leave without keeping what you're typing?")
  }

  // The next edit may begin with no key at all.
  task forget_typing {
    run while cursor.editing is none

    @is_typed_over = false
  }

  fn listen(box: HTMLElement) {
    @scroll.listen(box)

    // The cursor takes any cell that the pointer enters for a drag, even one that came to it. So
    // `drag_over` tells it instead.
    box.on_pointerenter(event => event.stop_propagation(), capture: true)

    // A tap's pointerup comes before the mousedown that begins a drag, so it couldn't end one.
    window.on_mouseup(_ => cursor.end_drag())

    // An editor saves when it's left. One that's still the page's focused element has only been
    // left for another tab or window, and gets the focus back afterward, so it isn't told.
    box.on_blur(
      event => if event.target_element == document.active_element { event.stop_propagation() },
      capture: true,
    )
  }

  // The cursor goes to where the pressed row was, but ending an edit may have moved it.
  fn stay_with(key: Str, event: PointerEvent) {
    (some(current), some(line)) =
      (cursor.cell, cursor.lines.find_where(it => cursor.key_of(it) == key)) else return
    if event.button == 0 and line != current.line {
      cursor.go_to(Cell { ..current, line }, extend: event.shift)
    }
  }

  fn drag_over(line: Size, event: PointerEvent) {
    if presses.is_resting(event.client_x, event.client_y) { return }
    under = browser.event_of(event.handle)?.target_element?.closest("td") else return
    cursor.drag_to(Cell { line, column: under.cell_index }, event)
  }

  // Tab moves along a row, and leaves the grid at either end of it.
  fn beside(step: Int) -> Cell? {
    current = try cursor.cell
    column = current.column + step
    if 0 <= column < table.visible_columns.size { Cell { ..current, column } } else { none }
  }

  // An arrow ends an edit just as the key does that leaves it in the same direction.
  fn press_in_edit(event: KeyEvent) {
    if not is_plain_arrow(event) { return }
    is_sideways = event.key is "ArrowLeft" | "ArrowRight"
    if is_sideways and not @is_typed_over { return }
    cursor.press_in_editor(KeyEvent {
      ..event,
      key: if is_sideways { "Tab" } else { "Enter" },
      shift: event.key is "ArrowLeft" | "ArrowUp",
    })
  }

  fn press(event: KeyEvent) {
    if event.in_text_field { return press_in_edit(event) }
    if not event.target_is_self { return }
    if event.key == " " {
      event.prevent_default()
      if not event.repeat { on.space() }
    } else if event.key == "Tab" and beside(if event.shift { -1 } else { 1 }) is some(next) {
      event.prevent_default()
      cursor.go_to(next)
    } else {
      _ = cursor.press(event)
      @is_typed_over = cursor.editing is not none and event.key is not "Enter" | "F2"
      if event.key == "Enter" and not event.repeat { on.enter() }
    }
  }

  <div class="data-table data-grid pin-first sheet" on.mount={listen(element)}>
    <table
      id={cursor.id}
      class="table-fixed"
      role="grid"
      tabindex="0"
      aria-label={label}
      aria-multiselectable="true"
      aria-activedescendant={@current_id}
      style.--columns-width={data_table.total_width(table.visible_columns)}
      on.keydown={press(event)}
      on.paste={on.paste(event)}
    >
      <thead>
        <tr aria-rowindex="1">
          for index, column in table.visible_columns key column.field {
            <data_table.Header table={table} index={index} column={column}/>
          }
        </tr>
      </thead>
      <tbody>
        for index, line in cursor.lines key cursor.key_of(line) {
          position = line.position() else continue
          row = table.row_at(position) else continue
          <grid.GridRow
            table={table}
            cursor={cursor}
            index={index}
            row={row}
            cell={cell}
            editor={editor}
            on.mousedown={stay_with(cursor.key_of(line), event)}
            on.pointermove={drag_over(index, event)}
          />
        }
      </tbody>
    </table>
  </div>
  <p class="grid-news" role="status">{news}</p>
}

// With another key held, an arrow is the field's, to select or to skip a word.
pub fn is_plain_arrow(event: KeyEvent) -> Bool {
  event.key.starts_with("Arrow") and not (event.shift or event.ctrl or event.alt or event.meta)
}
