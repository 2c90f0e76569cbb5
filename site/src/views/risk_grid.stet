// The grid in which risks and precautions are typed.
import browser
import fields
import icons { Icon }
import extra/data_table
import extra/data_table/cells { Cell }
import extra/data_table/clipboard_text
import extra/data_table/grid
import widgets/toasts
import ../edits
import ../example { is_example }
import ../outlook
import ../pasting { Paste }
import ../precautions
import ../register { Register }
import ../risk { Risk }
import ../risk_columns { RiskColumn, with_cells }
import ../store
import ./advice { Advice }
import ./grid_news
import ./replacing
import ./risk_cells { RiskCell, Row, columns_for }
import ./risk_editor { RiskEditor }
import ./sheet { Sheet }

pub view RiskGrid() {
  live rows = store.register.risks.map(risk => Row(store.register, risk, outlook.cuts.get(risk.id)))
  live columns = columns_for(store.register.risks)
  live table =
    data_table.table(@rows, row => store.edition.key_of_risk(row.id), @columns, is_paged: false)
  live cursor = grid.cursor(
    @table,
    can_edit: (_, field) => RiskColumn.of_field(field).is_typed(),
    on.edit: save(value),
  )
  live news = grid_news.line(@cursor, store.edition.replacements)
  live current = row_under(@cursor.cell)
  live current_column = @cursor.cell.map(cell => RiskColumn.all[cell.column])
  live is_on_mark = @current_column == :decided

  fn save(changes: [grid.Edit<Row>]) {
    if not store.change(register => with_edits(register, changes)) { @news.note_refusal() }
  }

  fn paste(event: TextEvent) {
    if event.in_text_field { return }
    block = @cursor.block else return
    lines = clipboard_text.read(event.text)
    under = @cursor.lines[block.top..].filter_map(line => @table.row_at(try line.position()))
    if lines.size <= under.size { return @news.paste(event) }
    add_lines(event, Paste {
      lines,
      ids: under.map(it => it.record.id),
      columns: RiskColumn.all[block.left..],
    })

    // A toast tells of this paste, and the news is of something earlier.
    @news.clear()
  }

  fn row_under(cell: Cell?) -> Row? {
    line = try @cursor.lines.get((try cell).line)
    (try @table.row_at(try line.position())).record
  }

  // A row's switch, mark and button never have the focus, so Enter in their cells presses them.
  fn press_control() {
    row = @current else return
    if @current_column == :remove { return remove(row) }
    if @current_column is :taken | :decided { press_space() }
  }

  fn press_space() {
    row = @current else return
    if @is_on_mark { mark(row) } else { toggle(row) }
  }

  action add_risk() {
    skip if running

    if not store.change(register => edits.with_new_risk(register)) { return }

    // A change of order ends any edit, so the new one has to wait for that.
    @table.sort_by(none)
    await next_draw()
    @cursor.go_to(Cell { line: store.register.risks.size - 1, column: 0 })
    _ = @cursor.begin()
  }

  <section class="panel risks">
    <header>
      <hgroup>
        <h2>"Risks and precautions"</h2>
        <p>
          "Amounts are in whole thousands. "
          if is_example(store.register) {
            "This example is a library's refit. "
            <button class="link" on.click={replacing.start(:own)}>"Start your own"</button>
          }
        </p>
      </hgroup>
      <div class="toolbar">
        <Choice
          label="Take just those that pay"
          chosen={precautions.with_undecided_ones_taken_if_they_pay(store.register)}
        />
        <Choice label="Take none" chosen={precautions.with_undecided_ones_dropped(store.register)}/>
        <button class="primary" on.click={add_risk()}><Icon name={icons.plus}/>"Add risk"</button>
      </div>
    </header>
    if @rows.is_empty() {
      <div class="empty">
        <p>"No risks yet. Add one, and give it a chance and a cost."</p>
        <p>"Or paste rows from a spreadsheet, starting at the Risk column: name, chance, cost."</p>
      </div>
    } else {
      <div>
        <Sheet
          table={@table}
          cursor={@cursor}
          label="Risks"
          news={@news.text}
          on.space={press_space()}
          on.enter={press_control()}
          on.paste={paste(value)}
        >
          view cell(row, field) {
            <RiskCell
              row={row}
              column={RiskColumn.of_field(field)}
              on.toggle={toggle(row)}
              on.mark={mark(row)}
              on.remove={remove(row)}
            />
          }
          view editor(editing) { <RiskEditor cursor={@cursor} editing={editing}/> }
        </Sheet>
        <Warnings register={store.register}/>
        <Advice id={@current?.id} is_on_mark={@is_on_mark} problem={@cursor.editing?.problem}/>
      </div>
    }
  </section>
}

view Choice(label: Str, chosen: Register) {
  <button class="ghost" disabled={chosen == store.register} on.click={store.change(_ => chosen)}>
    {label}
  </button>
}

view Warnings(register: Register) {
  risks = register.risks

  for cause in edits.causes(risks) if not register.cause_chances.has(cause) {
    <p class="alert warning">
      <span>
        "“{cause}” counts as certain until you "<a href="#causes">"give it a chance"</a>"."
      </span>
    </p>
  }

  incomplete = risks.count(risk => not risk.is_complete())

  if incomplete > 0 {
    count = incomplete.with_noun("risk", "risks")
    <p class="alert warning">"Left out of the reserve, for want of a chance or a cost: {count}."</p>
  }

  if risks.any(risk => risk.has_ignored_effect()) {
    <p class="alert warning">
      "A precaution can't raise a chance or a cost, so a figure that's struck out is ignored."
    </p>
  }
}

// An empty register has no grid to take the focus, so the whole page listens.
pub fn paste_if_empty(event: TextEvent) {
  if event.in_text_field or not store.register.risks.is_empty() { return }
  lines = clipboard_text.read(event.text)
  if lines.is_empty() or document.query_selector("dialog[open]") is not none { return }
  add_lines(event, Paste { lines, ids: [], columns: RiskColumn.all })
}

fn add_lines(event: TextEvent, paste: Paste) {
  event.prevent_default()
  if store.change(register => paste.applied_to(register)) { toasts.show(paste.news()) }
}

fn with_edits(register: Register, changes: [grid.Edit<Row>]) -> Register {
  edits.with_changed_risks(register, changes.filter_map(change => edited(register, change)))
}

// Another tab may have changed or removed the risk since the edit began, so only the cells that
// were changed are taken.
fn edited(register: Register, change: grid.Edit<Row>) -> Risk? {
  risk = try register.risks.first_where(it => it.id == change.after.id)
  changed = fields.values(change.after).filter(it => change.fields.has(it.name))
  with_cells(risk, changed.map(it => (RiskColumn.of_field(it.name), it.text))) catch _ {
    panic("the cursor has checked each cell")
  }
}

fn toggle(row: Row) {
  if row.has_precaution {
    store.change(register => precautions.toggled(register, row.id))
  }
}

fn mark(row: Row) {
  if row.has_precaution {
    store.change(register => precautions.with_mark_toggled(register, row.id))
  }
}

fn remove(row: Row) {
  store.change(register => edits.without_risk(register, row.id))
}
