// The one way to open another register in place of this one. It keeps this one for the New menu,
// asks first if that fails, has the store replace it, and says what it did.
import widgets/dialog
import widgets/toasts
import ../example { example }
import ../register { Register }
import ../register_csv { Imported }
import ../store

// `own` is the empty register of Start your own.
pub type Replacement = own | empty | example | kept(Register) | imported(Imported)

// dialog.confirm won't do, since it declines a question that follows the choice of a file.
var in_question: Replacement? = none

// It tries to keep the register even after a yes, since another tab may have changed it meanwhile.
pub fn start(next: Replacement, is_agreed: Bool = false) {
  is_safe = store.keep_register(if next is :kept(chosen) { some(chosen) } else { none })
  if not is_safe and not is_agreed {
    @in_question = next
    return
  }

  @in_question = none
  store.replace_register(next.register())
  if next.news() is some(news) { toasts.show("{news} Undo brings back what was here.") }

  // This stays until it's dismissed.
  if next is :imported(file) and not file.warnings.is_empty() {
    toasts.show(file.warnings.join(" "), kind: :warning, duration: 0s)
  }
}

fn Replacement.register(self) -> Register {
  match self {
    :own | :empty => Register {}
    :example => example()
    :kept(chosen) => chosen
    :imported(file) => file.register
  }
}

fn Replacement.news(self) -> Text? {
  match self {
    :own => none
    :empty => "Started an empty register."
    :example => "Opened the example."
    :kept(_) => "Opened a kept register."
    :imported(file) => "Imported {file.register.risks.size.with_noun("risk", "risks")}."
  }
}

pub view Question() {
  next = @in_question else return

  <dialog.AlertDialog aria-labelledby="replace-title" on.close={@in_question = none}>
    <h2 id="replace-title">"This register can't be kept. Replace it anyway?"</h2>
    <p>
      "The browser's storage is full or turned off, so Undo would bring it back only until you "
      "reload. To be safe, cancel and export it first."
    </p>
    <footer>
      <button autofocus on.click={@in_question = none}>"Cancel"</button>
      <button class="danger" on.click={start(next, is_agreed: true)}>"Replace it"</button>
    </footer>
  </dialog.AlertDialog>
}
