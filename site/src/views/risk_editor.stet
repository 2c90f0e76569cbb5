// The field in which one of the register's cells is edited.
import text_search
import extra/data_table/grid
import widgets/combobox
import ../edits
import ../risk_columns { RiskColumn }
import ../store
import ./keys { is_plain_arrow }
import ./risk_cells { Row }

pub view RiskEditor(cursor: grid.cursor<Row>, editing: grid.Editing<Row>) {
  if RiskColumn.of_field(editing.column.field) == :cause {
    <CauseEditor cursor={cursor} editing={editing}/>
  } else {
    <grid.Editor cursor={cursor} editing={editing}/>
  }
}

// Known causes are suggested, since a misspelled one would be a different cause. The list gets the
// arrows only while it shows some, where a whole Combobox would take Up and Down at any time.
view CauseEditor(cursor: grid.cursor<Row>, editing: grid.Editing<Row>) {
  live suggestions =
    edits.causes(store.register.risks).filter(cause => text_search.contains(cause, editing.text))
  live list = combobox.choices(@suggestions, on.pick: pick(value))

  fn pick(cause: Str) {
    cursor.set_text(cause)
    if cursor.keep() { Window.focus(cursor.id) }
  }

  // A letter that's typed over the cell comes before this field does.
  fn suggest_for_first_letter() {
    if editing.text != editing.record.entry.cause and not @suggestions.is_empty() { @list.open() }
  }

  fn press(event: KeyEvent) {
    if event.alt and event.key == "ArrowDown" { return @list.open() }
    if @list.is_showing or not is_plain_arrow(event) { _ = @list.press(event) }
  }

  <input
    id={cursor.editor_id}
    type="text"
    role="combobox"
    autocomplete="off"
    aria-label="Shared cause"
    aria-autocomplete="list"
    aria-expanded={@list.is_showing}
    aria-controls={@list.id}
    aria-activedescendant={@list.active_id}
    value={editing.text}
    on.mount={suggest_for_first_letter()}
    on.click={@list.open()}
    on.input={
      cursor.set_text(value)
      @list.start_over()
    }
    on.keydown={press(event)}
    on.blur={
      @list.close()
      _ = cursor.keep()
    }
  />
  <combobox.Listbox list={@list} no_options="No matches">
    view row(cause) { {cause} }
  </combobox.Listbox>
}
