// The line under a grid, which says what the grid has just done. The cursor writes it, but doesn't
// know when a change is refused or a register replaced, so some of its news is held back here.
import fields
import extra/data_table/grid

// `replacements` goes up whenever another register takes this one's place.
pub helper line<T: fields.Fields + Owned + Copy>(cursor: grid.cursor<T>, replacements: Size) {
  var was_refused = false
  var replacements_at_edit: Size? = none
  var hidden = ""
  pub live text = if cursor.news == @hidden { "" } else { cursor.news }

  // Only `cancel` makes the cursor forget its news, and that takes the focus too. So this is for a
  // paste, when the grid has the focus anyway.
  pub fn clear() { cursor.cancel() }

  // At other times the focus may be anywhere, so the news stays with the cursor, unseen.
  fn hide() { @hidden = cursor.news }

  pub fn note_refusal() { @was_refused = true }

  // The cursor says that it changed the cells, even if saving them was refused.
  pub fn paste(event: TextEvent) {
    @was_refused = false
    cursor.paste(event)
    if @was_refused { clear() }
  }

  // A replacement gives every row a new key, so the cursor drops any edit and says that it wasn't
  // kept. That was about the other register.
  task hide_replaced_edit {
    restart on cursor.editing is none

    if cursor.editing is not none {
      @replacements_at_edit = replacements
      @hidden = ""
    } else if @replacements_at_edit != replacements {
      hide()
    }
  }

  // A grid with no rows isn't drawn, and comes back with nothing to say.
  task hide_while_empty {
    run while cursor.lines.is_empty()
    restart on cursor.news

    hide()
  }
}
