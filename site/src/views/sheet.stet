// Takes the place of data_table's Grid, which keeps the space bar for itself. The header, the rows,
// the editor and the cursor are still the package's. This only draws the table, and hands its
// events to the helpers that it imports.
import browser
import fields
import extra/data_table
import extra/data_table/grid
import ./edit_guard
import ./keys
import ./presses
import ./scrolling

pub view Sheet<T: fields.Fields + Owned + Copy>(
  table: data_table.table<T>,
  cursor: grid.cursor<T>,
  label: Str,
  news: Str,
  cell: view(T, Text),
  editor: view(grid.Editing<T>),
  on.space,
  on.enter,
  on.paste: TextEvent,
) {
  live current_id = cursor.cell.map(current => cursor.id_of(current))
  live scroll = scrolling.keeper(cursor.cell, @current_id, cursor.editing is not none)
  live pointer = presses.in_grid(cursor, @scroll)
  live guard = edit_guard.guard(cursor.editing is not none)
  live keyboard =
    keys.listener(cursor, table.visible_columns.size, on.space: on.space(), on.enter: on.enter())

  fn listen(box: HTMLElement) {
    @scroll.listen(box)
    @pointer.listen(box)
    @guard.listen(box)
  }

  <div class="data-table data-grid pin-first sheet" on.mount={listen(element)}>
    <table
      id={cursor.id}
      class="table-fixed"
      role="grid"
      tabindex="0"
      aria-label={label}
      aria-multiselectable="true"
      aria-activedescendant={@current_id}
      style.--columns-width={data_table.total_width(table.visible_columns)}
      on.keydown={@keyboard.press(event)}
      on.paste={on.paste(event)}
    >
      <thead>
        <tr aria-rowindex="1">
          for index, column in table.visible_columns key column.field {
            <data_table.Header table={table} index={index} column={column}/>
          }
        </tr>
      </thead>
      <tbody>
        for index, line in cursor.lines key cursor.key_of(line) {
          position = line.position() else continue
          row = table.row_at(position) else continue
          <grid.GridRow
            table={table}
            cursor={cursor}
            index={index}
            row={row}
            cell={cell}
            editor={editor}
            on.mousedown={@pointer.stay_with(cursor.key_of(line), event)}
            on.pointermove={@pointer.drag_over(index, event)}
          />
        }
      </tbody>
    </table>
  </div>
  <p class="grid-news" role="status">{news}</p>
}
