// The commands that apply to the whole register.
import browser
import icons { Icon }
import uploads
import widgets/menus
import widgets/shortcuts { Command }
import ../register_csv
import ../store
import ./help { Help }
import ./replacing

// A full register's file is a small fraction of this.
const max_file_bytes = 2_000_000

pub type Shortcut = undo | redo

pub const commands: List<Command<Shortcut>> = [
  Command { id: :undo, label: "Undo", keys: "mod+z" },
  Command { id: :redo, label: "Redo", keys: "mod+shift+z" },
]

pub fn run(shortcut: Shortcut) {
  match shortcut {
    :undo => store.undo_change()
    :redo => store.redo_change()
  }
}

pub view Toolbar() {
  var shows_help = false

  <div class="toolbar">
    <button
      class="ghost icon"
      aria-label="Undo"
      data-tip="Undo"
      disabled={not store.can_undo}
      on.click={run(:undo)}
    >
      <Icon name={icons.undo_2}/>
    </button>
    <button
      class="ghost icon"
      aria-label="Redo"
      data-tip="Redo"
      disabled={not store.can_redo}
      on.click={run(:redo)}
    >
      <Icon name={icons.redo_2}/>
    </button>
    <menus.Menu class="ghost">
      view label() { <Icon name={icons.file_plus}/>"New" }
      <menus.MenuItem on.click={replacing.start(:empty)}>"Empty register"</menus.MenuItem>
      <menus.MenuItem on.click={replacing.start(:example)}>"Example register"</menus.MenuItem>
      if not store.kept_registers.is_empty() { <KeptRegisters/> }
    </menus.Menu>
    <uploads.FileButton
      class="ghost"
      accept=".csv,text/csv"
      on.files={for file in value { import_file(file) }}
    >
      <Icon name={icons.upload}/>"Import CSV"
    </uploads.FileButton>
    <button
      class="ghost"
      on.click={Files.download(File([register_csv.encode(store.register)], "risk-register.csv"))}
    >
      <Icon name={icons.download}/>"Export CSV"
    </button>
    <button
      class="ghost icon"
      aria-label="Help"
      data-tip="How it works"
      on.click={@shows_help = true}
    >
      <Icon name={icons.info}/>
    </button>
    if @shows_help { <Help on.close={@shows_help = false}/> }
  </div>
}

view KeptRegisters() {
  <hr/>
  <div class="kept" role="group" aria-labelledby="kept-heading">
    <small id="kept-heading" class="muted">"Recently replaced"</small>
    for at, register in store.kept_registers key at {
      first = register.risks.first() else continue
      <menus.MenuItem on.click={replacing.start(:kept(register))}>
        <span>{first.title()}</span>
        " "
        <span class="muted">{register.risks.size.with_noun("risk", "risks")}</span>
      </menus.MenuItem>
    }
  </div>
}

action import_file(file: File) {
  queue if running

  found = if Files.size(file) > max_file_bytes { none } else { await Files.read_text(file) }
  text = found else return store.explain("That file is too large, or wasn't saved as “CSV UTF-8”.")
  imported = register_csv.decode(text) catch refusal { return store.explain(refusal.reason) }
  replacing.start(:imported(imported))
}
