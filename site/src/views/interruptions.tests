// Leaving an edit for another tab or window. test/other_tabs.py does it in a real one.
import random
import test_tabs { BrowserTab, css, open_tab }
import ../grids { GridColumn, cell, column_texts, editor }
import ../pages { average_and_worst, budget_field, press_all, reserve }

with test_tabs

// A browser tells the field that it's been left, though it's still the page's focused element.
fn leave(tab: BrowserTab) {
  if tab.count(editor()) == 1 { tab.fire_event(editor(), "blur") }
  tab.hide()
}

fn come_back(tab: BrowserTab) {
  tab.show()
  if tab.count(editor()) == 1 { tab.fire_event(editor(), "focus") }
}

fn look_away(tab: BrowserTab) {
  leave(tab)
  come_back(tab)
}

test "a new risk gets what's typed after a look at another tab" {
  tab = open_tab("/")
  tab.click("Add risk")
  look_away(tab)
  press_all(tab, "S t r i k e tab 5 0 tab 3 0 0 enter")
  expect [GridColumn.risk, :chance, :cost].map(column => column_texts(tab, column)[9])
    == ["Strike", "50%", "300k"]
  expect reserve(tab) == "543k" and tab.value(budget_field) == "" and tab.count(css(".answer")) == 0
}

test "half a cost isn't saved, and the rest can follow" {
  (keys, cost, needed) = each(("5 0 enter", "250k", "397k"), ("escape", "220k", "378k"))
  (tab, other) = (open_tab("/"), open_tab("/"))
  tab.click(cell(4, :cost))
  tab.press("2")
  leave(tab)
  expect column_texts(other, :cost)[3] == "220k" and tab.stored(:local, "register") is none
  come_back(tab)
  press_all(tab, keys)
  expect column_texts(tab, :cost)[3] == cost and reserve(tab) == needed
}

test "so can the rest of a cause's chance" {
  tab = open_tab("/")
  tab.click(cell(1, :cause_chance))
  tab.press("4")
  look_away(tab)
  press_all(tab, "5 enter")
  expect column_texts(tab, :cause_chance)[0] == "45%" and average_and_worst(tab)[0] == "155.1k"
}

test "a click elsewhere still ends the edit, and keeps it" {
  tab = open_tab("/")
  tab.click(cell(4, :cost))
  tab.press("2")
  look_away(tab)
  tab.click(css("h1"))
  expect tab.count(editor()) == 0 and reserve(tab) == "226k"
}

// All that a person could notice. The caret shows in where the next key's text goes.
fn noticed(tab: BrowserTab) -> (Text, Text?, List<Text>) {
  (tab.screen(), tab.stored(:local, "register"), tab.texts(css(":focus, [aria-selected=true]")))
}

test "in any kind of cell, keys do the same however often the person looks away" {
  set_time_limit(3m)
  (seed, target) = each(
    (1, cell(1, :risk)),
    (2, cell(2, :chance)),
    (3, cell(4, :cost)),
    (4, cell(6, :cause)),
    (5, cell(1, :cause_name)),
    (6, cell(2, :cause_chance)),
  )
  (stayer, leaver) = (open_tab("/", browser: "one"), open_tab("/", browser: "another"))
  for tab in [stayer, leaver] { tab.click(target) }

  var rng = random.new(seed)
  var edits: List<Text> = ["f2 left 1 enter", "4 right", "f2 shift+left 7 up", "2 5 escape"]
  rng.shuffle(edit edits)

  // A "w" is a bad figure, and brings up the list of causes.
  for key in "w down enter escape {edits.join(" ")}".words() {
    for tab in [stayer, leaver] { tab.press(key) }
    look_away(leaver)
    expect noticed(leaver) == noticed(stayer)
  }
}
