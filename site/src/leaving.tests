// Leaving the page while there's work that isn't saved.
import test_tabs { BrowserTab }
import ./grids { cell, editor }
import ./pages { open_storm }

with test_tabs

fn asks_at_a_reload(tab: BrowserTab) -> Bool {
  tab.reload()
  tab.browser_messages().has("Leave site?")
}

test "a reload asks before it drops what's being typed" {
  tab = open_storm()
  tab.double_click(cell(1, :risk))
  tab.type(editor(), "The river bursts its banks")
  expect asks_at_a_reload(tab)
}

test "the page asks just if something typed isn't saved, in any kind of cell" {
  set_time_limit(120s)
  target = each(cell(2, :chance), cell(2, :cause), cell(1, :cause_chance))
  ending = each("still open", "enter", "escape")
  is_storage_full = each(false, true)

  tab = open_storm()
  saved = tab.stored(:local, "register")
  tab.set_storage_full(is_storage_full)
  tab.click(target)
  tab.press("7")
  if ending != "still open" { tab.press(ending) }

  is_unsaved = ending != "escape" and tab.stored(:local, "register") == saved
  expect asks_at_a_reload(tab) == is_unsaved
}

test "it asks after a save has failed, until one succeeds" {
  tab = open_storm()
  tab.set_storage_full(true)
  tab.click("Remove Theft")
  is_still_full = each(true, false)
  tab.set_storage_full(is_still_full)
  tab.click("Take the precaution against Flood")
  expect asks_at_a_reload(tab) == is_still_full
}
