// What the arrow keys do while a cell is being edited.
import test_tabs { css, open_tab }
import ../pages { average_and_worst, cell, column_texts, editor, press_all, reserve }

with test_tabs

test "Down keeps a cost, and the next figure goes in the row below" {
  tab = open_tab("/")
  tab.click(cell(1, 3))
  press_all(tab, "2 5 0 down 3 5 enter")
  expect column_texts(tab, 3)[..2] == ["250k", "35k"]
  expect average_and_worst(tab) == ["127.5k", "1,188k"]
}

test "Right keeps a chance, and the next figure is the cost" {
  tab = open_tab("/")
  tab.click(cell(1, 2))
  press_all(tab, "6 right 5 enter")
  expect column_texts(tab, 2)[0] == "6%" and column_texts(tab, 3)[0] == "5k"
  expect reserve(tab) == "353k"
}

test "Down keeps a cause's chance too" {
  tab = open_tab("/")
  tab.click(cell(1, 2, panel: "causes"))
  press_all(tab, "4 down 5 enter")
  expect column_texts(tab, 2, panel: "causes") == ["4%", "5%"] and reserve(tab) == "136k"
}

test "Left moves the caret in an edit that Enter began" {
  tab = open_tab("/")
  tab.click(cell(1, 3))
  press_all(tab, "enter end left 5 enter")
  expect column_texts(tab, 3)[0] == "1,850k"
}

test "a bad entry stays open with its message" {
  tab = open_tab("/")
  tab.click(cell(1, 2))
  press_all(tab, "1 5 0 {each("down", "up", "left", "right")}")
  expect tab.value(editor()) == "150" and tab.is_focused(editor())
  expect tab.has_text(css(".advice"), "Enter a percentage") and reserve(tab) == "378k"
}
