// An edit that's still open when its register is replaced, or another tab changes it.
import test_tabs { BrowserTab, css, open_tab }
import ../grids { GridColumn, cell, column_texts, editor, enter, news, paste }
import ../pages { budget_field, choose_new, import_text, press_all, reserve }

with test_tabs

const strike = "Risk,Chance,Cost\nStrike,50,900"
const bad_cost = "Enter whole thousands"

fn expect_just_strike(tab: BrowserTab) {
  expect tab.count(editor()) == 0 and not tab.has_text(css("body"), bad_cost)
  expect column_texts(tab, :cost) == ["900k"] and reserve(tab) == "900k"
}

type Way = import_here | new_menu | import_there

test "a bad entry doesn't move to another register" {
  set_time_limit(120s)
  way = each(Way.all)
  tab = open_tab("/")
  import_text(tab, strike)
  choose_new(tab, "Example register")
  tab.click(cell(1, :cost))
  press_all(tab, "2 . 5 enter")
  expect tab.has_text(css("body"), bad_cost)
  match way {
    :import_here => import_text(tab, strike)
    :new_menu => choose_new(tab, "Strike 1 risk")
    :import_there => import_text(open_tab("/"), strike)
  }

  expect_just_strike(tab)
}

test "another tab's import discards what's being typed" {
  tab = open_tab("/")
  tab.click(cell(1, :cost))
  tab.press("7")
  tab.hide()
  import_text(open_tab("/"), strike)
  tab.show()
  expect_just_strike(tab)
}

test "the grid says nothing of an edit that went with its register, but tells of what follows" {
  tab = open_tab("/")
  tab.click(cell(1, :cost))
  tab.press("7")
  import_text(open_tab("/"), strike)
  expect tab.count(editor()) == 0 and news(tab) == ""
  tab.click(cell(1, :cost))
  paste(tab, "800")
  expect news(tab) == "Changed 1 cell" and reserve(tab) == "800k"
}

test "a grid that has been empty comes back with nothing to say" {
  column = each(GridColumn.chance, GridColumn.cause_chance)
  tab = open_tab("/")
  tab.click(cell(1, column))
  tab.press("delete")
  expect news(tab, column.panel) == "Changed 1 cell"
  choose_new(tab, "Empty register")
  tab.click("Undo")
  expect news(tab, column.panel) == ""
}

test "Undo and Redo discard an edit at just the steps that replaced the register" {
  tab = open_tab("/")
  tab.click("Take the precaution against Fire on site")
  import_text(tab, strike)
  enter(tab, cell(1, :risk), "Walkout")
  enter(tab, cell(1, :risk), "Strike")

  // This opens what's already there, and so is no step.
  import_text(tab, strike)
  for (button, steps) in [("Undo", "stays stays goes stays"), ("Redo", "stays goes stays stays")] {
    for step in steps.words() {
      enter(tab, cell(1, :chance), "often")
      tab.click(button)
      expect tab.count(editor()) == if step == "stays" { 1 } else { 0 }
      if step == "stays" { tab.press_in(editor(), "escape") }
    }

    expect tab.is_disabled(button)
  }
}

test "another tab's ordinary change leaves it open" {
  tab = open_tab("/")
  tab.click(cell(1, :cost))
  tab.press("7")
  tab.hide()
  open_tab("/").click("Take the precaution against Glazing is reordered")
  tab.show()
  expect tab.value(editor()) == "7" and reserve(tab) == "258k"
}

test "an edit ends if another tab takes its risk or its cause away, and the grid says so" {
  (tab, other) = (open_tab("/"), open_tab("/"))
  column = each(GridColumn.chance, GridColumn.cause_chance)
  tab.click(cell(1, column))
  tab.press("7")
  if column.panel == "risks" {
    other.click("Remove Basement floods")
  } else {
    enter(other, cell(1, :cause_name), "Rain")
  }

  expect tab.count(editor()) == 0 and tab.is_visible("“7” wasn't kept.")
  expect column_texts(tab, column)[0] == if column.panel == "risks" { "80%" } else { "30%" }
}

test "discarding an edit leaves the focus where it is, or else with the grid" {
  tab = open_tab("/")
  tab.click(cell(1, :cost))
  press_all(tab, "2 . 5 enter")
  is_in_budget = each(true, false)
  if is_in_budget { tab.click(budget_field) }
  import_text(open_tab("/"), strike)
  expect_just_strike(tab)
  expect tab.is_focused(if is_in_budget { budget_field } else { css(".risks table") })
}

// Its rows have the example's ids, and its cause has the same name as one there.
const lookalike = "Risk,Chance,Cost,Cause\nIce,50,3,Wet winter\nMud,50,4,Wet winter"

// What happens while the edit is open. Only the last three leave it in its own register.
type Event =
  | import_file
  | import_the_same
  | start_empty
  | open_example
  | open_kept
  | undo_import
  | redo_import
  | undo_new
  | redo_new
  | undo_toggle
  | redo_toggle
  | toggle

// Leaves the lookalike or the example open, with whatever `event` is to undo or redo.
fn prepare(tab: BrowserTab, event: Event) {
  if event != :toggle { import_text(tab, lookalike) }
  if event is not :import_the_same | :open_example | :undo_import | :redo_import {
    choose_new(tab, "Example register")
  }

  if event is :undo_toggle | :redo_toggle { tab.click("Take the precaution against Fire on site") }
  if event is :redo_import | :redo_new | :redo_toggle { tab.click("Undo") }
}

fn bring_about(tab: BrowserTab, event: Event) {
  match event {
    :import_file | :import_the_same => import_text(tab, lookalike)
    :start_empty => choose_new(tab, "Empty register")
    :open_example => choose_new(tab, "Example register")
    :open_kept => choose_new(tab, "Ice 2 risks")
    :undo_import | :undo_new | :undo_toggle => tab.click("Undo")
    :redo_import | :redo_new | :redo_toggle => tab.click("Redo")
    :toggle => tab.click("Take the precaution against Fire on site")
  }
}

test "an edit and its message last just as long as its register, whatever either tab does" {
  set_time_limit(5m)
  (column, is_elsewhere) = (each(GridColumn.chance, GridColumn.cause_chance), each(false, true))
  (tab, other) = (open_tab("/"), open_tab("/"))
  actor = if is_elsewhere { other } else { tab }
  for event in Event.all {
    // A click on another row moves the cursor, and so is no way to change one in mid-edit.
    if event == :toggle and not is_elsewhere { continue }
    prepare(actor, event)
    tab.click(cell(1, column))
    press_all(tab, "7 x enter")
    bring_about(actor, event)

    stays = event is :undo_toggle | :redo_toggle | :toggle
    expect (event, tab.count(editor())) == (event, if stays { 1 } else { 0 })
    expect tab.screen().contains("7x") == stays
    expect tab.has_text(css("body"), "Enter a percentage") == stays
    if stays { tab.press_in(editor(), "escape") }
    if event == :start_empty {
      actor.click("Undo")
      expect tab.count(editor()) == 0 and not tab.screen().contains("7x")
    }
  }
}

type Absence = replace | replace_and_undo | swap_the_risk | remove_another | rename_the_risk

// A tab that's frozen gets all that happened meanwhile as one change, or finds it only on saving.
test "what's typed reaches only its own risk, however late its tab hears of another's changes" {
  set_time_limit(120s)
  (absence, is_heard) = (each(Absence.all), each(true, false))
  (tab, other) = (open_tab("/"), open_tab("/", browser: "unheard"))
  tab.click(cell(9, :cost))
  press_all(tab, "7 7")
  match absence {
    :replace | :replace_and_undo => {
      import_text(other, "Risk,Chance,Cost" + "\nStrike,50,9".repeat(9))
      if absence == :replace_and_undo { other.click("Undo") }
    }
    :swap_the_risk => {
      other.click("Remove Fire on site")
      other.click("Add risk")
      press_all(other, "x enter")
    }
    :remove_another => other.click("Remove Crane stands idle")
    :rename_the_risk => enter(other, cell(9, :risk), "Blaze")
  }

  tab.store(:local, "register", other.stored(:local, "register"), is_heard: is_heard)
  stays = absence is :remove_another | :rename_the_risk
  expect tab.count(editor()) == if stays or not is_heard { 1 } else { 0 }
  if tab.count(editor()) == 1 { tab.press("enter") }

  var costs = column_texts(other, :cost)
  if stays { costs[costs.size - 1] = "77k" }
  expect column_texts(tab, :cost) == costs and tab.count(editor()) == 0
}
