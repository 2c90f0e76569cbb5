// The field in which one of the register's cells is edited.
import text_search
import extra/data_table/grid
import widgets/combobox
import ../edits
import ../store
import ./risk_cells { Row }

// Known causes are suggested, since a misspelled one would be a different cause.
pub view RiskEditor(cursor: grid.cursor<Row>, editing: grid.Editing<Row>) {
  live suggestions =
    edits.causes(store.register.risks).filter(cause => text_search.contains(cause, editing.text))

  fn pick(cause: Str) {
    cursor.set_text(cause)
    if cursor.keep() { Window.focus(cursor.id) }
  }

  if editing.column.field == "entry.cause" {
    <combobox.Combobox
      id={cursor.editor_id}
      aria-label="Shared cause"
      text={editing.text}
      options={@suggestions}
      on.input={cursor.set_text(value)}
      on.pick={pick(value)}
      on.blur={_ = cursor.keep()}
    >
      view row(cause) { {cause} }
    </combobox.Combobox>
  } else {
    <grid.Editor cursor={cursor} editing={editing}/>
  }
}
