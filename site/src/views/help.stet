// Explains the figures and the keys.
import widgets/dialog
import widgets/shortcuts { Command }

const keys: List<Command<Int>> = [
  Command { id: 1, label: "Take or drop the row's precaution", keys: "space" },
  Command { id: 2, label: "Under Decided, set or clear the mark", keys: "space" },
  Command { id: 3, label: "Edit a cell, or just start typing", keys: "enter" },
  Command { id: 4, label: "Leave an edit", keys: "escape" },
  Command { id: 5, label: "Paste from a spreadsheet", keys: "mod+v" },
  Command { id: 6, label: "Undo", keys: "mod+z" },
  Command { id: 7, label: "Redo", keys: "mod+shift+z" },
]

pub view Help(on.close) {
  <dialog.Dialog aria-label="How it works" on.close={on.close()}>
    <h2 tabindex="-1" autofocus>"How it works"</h2>
    <p>
      "Your register is saved in this browser, and is never sent anywhere. "
      "The New menu lists the last five that you've replaced."
    </p>
    <p>
      <strong>"The reserve"</strong>
      " is the least amount that covers the total loss as often as your confidence asks. "
      "Every combination of risks is counted, so the same register always gives the same answer."
    </p>
    <p>
      <strong>"Round up to"</strong>
      " raises the reserve to the next multiple of a step, but never past the sum of all the costs. "
      "A risk that lacks a chance or a cost doesn't count toward that sum. "
      "The cuts, the charts and a plan then use the rounded figure."
    </p>
    <p>
      <strong>"A shared cause"</strong>
      " has to happen before its risks can, and their chances apply once it has. "
      "Apart from that, risks and causes are taken to be independent."
    </p>
    <p>
      <strong>"A precaution"</strong>
      " pays for itself if it lowers the average loss by more than its price. "
      "One that doesn't, such as insurance, may still be worth having for the reserve that it frees. "
      "Each cut in the reserve assumes that the other precautions stay as they are, so cuts don't add up."
    </p>
    <p>
      <strong>"A plan"</strong>
      " takes the precautions that make the reserve plus their prices the lowest, within your budget. "
      "Mark one as Decided if it's already bought, required or ruled out, and only you can switch it."
    </p>
    <shortcuts.Sheet commands={keys}/>
    <footer><button on.click={on.close()}>"Close"</button></footer>
  </dialog.Dialog>
}
