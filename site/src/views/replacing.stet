// Opens another register in place of this one, and asks first if this one can't be kept.
import widgets/dialog
import widgets/toasts
import ../register { Register }
import ../store

// `is_chosen` says that it's one of the kept registers. The news and warnings follow its opening.
pub data Replacement {
  register: Register,
  news: Text? = none,
  warnings: List<Text> = [],
  is_chosen: Bool = false,
}

// dialog.confirm won't do, since it declines a question that follows the choice of a file.
var in_question: Replacement? = none

// It tries to keep the register even after a yes, since another tab may have changed it meanwhile.
pub fn start(next: Replacement, is_agreed: Bool = false) {
  is_safe = store.keep_register(if next.is_chosen { some(next.register) } else { none })
  if not is_safe and not is_agreed {
    @in_question = next
    return
  }

  @in_question = none
  store.replace_register(next.register)
  if next.news is some(news) { toasts.show("{news} Undo brings back what was here.") }

  // This stays until it's dismissed.
  if not next.warnings.is_empty() {
    toasts.show(next.warnings.join(" "), kind: :warning, duration: 0s)
  }
}

pub view Question() {
  next = @in_question else return

  <dialog.AlertDialog aria-labelledby="replace-title" on.close={@in_question = none}>
    <h2 id="replace-title">"This register can't be kept. Replace it anyway?"</h2>
    <p>
      "The browser's storage is full or turned off, so Undo would bring it back only until you "
      "reload. To be safe, cancel and export it first."
    </p>
    <footer>
      <button autofocus on.click={@in_question = none}>"Cancel"</button>
      <button class="danger" on.click={start(next, is_agreed: true)}>"Replace it"</button>
    </footer>
  </dialog.AlertDialog>
}
