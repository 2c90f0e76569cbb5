import test_tabs { css, open_tab }
import ../pages { cell, column_texts, open_storm, reserve }

with test_tabs

test "changes are undone and redone, by the buttons or the keys" {
  tab = open_storm()
  expect tab.is_disabled("Undo") and tab.is_disabled("Redo")
  tab.click(cell(1, 1))
  tab.press("space")
  tab.press("ctrl+z")
  expect reserve(tab) == "60k"
  tab.press("ctrl+shift+z")
  expect reserve(tab) == "40k"

  tab.click("Remove Theft")
  tab.click("Undo")
  expect column_texts(tab, 1) == ["Flood", "Theft", "Leak"]
  tab.click("Redo")
  tab.reload()
  expect column_texts(tab, 1) == ["Flood", "Leak"]
}

test "starting again can be undone" {
  tab = open_storm()
  tab.click("New")
  tab.click("Empty register")
  expect reserve(tab) == "0k"
  tab.click("Undo")
  expect reserve(tab) == "60k"
  tab.click("New")
  tab.click("Example register")
  expect reserve(tab) == "378k"
}

test "Undo can't erase another tab's work" {
  tab = open_storm()
  tab.click("Remove Theft")
  open_tab("/").click("Remove Leak")
  expect column_texts(tab, 1) == ["Flood"] and tab.is_disabled("Undo")
}
