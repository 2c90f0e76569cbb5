// The commands that apply to the whole register.
import icons { Icon }
import widgets/menus
import widgets/shortcuts { Command }
import widgets/toasts
import ../example { example }
import ../register { Register }
import ../store

pub type Shortcut = undo | redo

pub const commands: List<Command<Shortcut>> = [
  Command { id: :undo, label: "Undo", keys: "mod+z" },
  Command { id: :redo, label: "Redo", keys: "mod+shift+z" },
]

pub fn run(shortcut: Shortcut) {
  match shortcut {
    :undo => store.undo_change()
    :redo => store.redo_change()
  }
}

pub view Toolbar() {
  <div class="toolbar">
    <button
      class="ghost icon"
      aria-label="Undo"
      data-tip="Undo"
      disabled={not store.can_undo}
      on.click={run(:undo)}
    >
      <Icon name={icons.undo_2}/>
    </button>
    <button
      class="ghost icon"
      aria-label="Redo"
      data-tip="Redo"
      disabled={not store.can_redo}
      on.click={run(:redo)}
    >
      <Icon name={icons.redo_2}/>
    </button>
    <menus.Menu class="ghost">
      view label() { <Icon name={icons.file_plus}/>"New" }
      <menus.MenuItem on.click={start(Register {}, "Started an empty register.")}>
        "Empty register"
      </menus.MenuItem>
      <menus.MenuItem on.click={start(example, "Opened the example.")}>
        "Example register"
      </menus.MenuItem>
    </menus.Menu>
  </div>
}

fn start(register: Register, news: Str) {
  store.change(_ => register)
  toasts.show("{news} Undo brings back what was here.")
}
