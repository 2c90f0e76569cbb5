// What the arrow keys do while a cell is being edited.
import random
import test_tabs { BrowserTab, css, open_tab }
import ../grids { GridColumn, cell, column_at, column_texts, editor, sort_button }
import ../pages { average_and_worst, open_storm, press_all, reserve }

with test_tabs

test "Down keeps a cost, and the next figure goes in the row below" {
  tab = open_tab("/")
  tab.click(cell(1, :cost))
  press_all(tab, "2 5 0 down 3 5 enter")
  expect column_texts(tab, :cost)[..2] == ["250k", "35k"]
  expect average_and_worst(tab) == ["127.5k", "1,188k"]
}

test "Right keeps a chance, and the next figure is the cost" {
  tab = open_tab("/")
  tab.click(cell(1, :chance))
  press_all(tab, "6 right 5 enter")
  expect column_texts(tab, :chance)[0] == "6%" and column_texts(tab, :cost)[0] == "5k"
  expect reserve(tab) == "353k"
}

test "Down keeps a cause's chance too" {
  tab = open_tab("/")
  tab.click(cell(1, :cause_chance))
  press_all(tab, "4 down 5 enter")
  expect column_texts(tab, :cause_chance) == ["4%", "5%"] and reserve(tab) == "136k"
}

test "Left moves the caret in an edit that Enter began" {
  tab = open_tab("/")
  tab.click(cell(1, :cost))
  press_all(tab, "enter end left 5 enter")
  expect column_texts(tab, :cost)[0] == "1,850k"
}

test "a bad entry stays open with its message" {
  tab = open_tab("/")
  tab.click(cell(1, :chance))
  press_all(tab, "1 5 0 {each("down", "up", "left", "right")}")
  expect tab.value(editor()) == "150" and tab.is_focused(editor())
  expect tab.has_text(css(".advice"), "Enter a percentage") and reserve(tab) == "378k"
}

table Arrow | down_by: Int | right_by: Int {
  up        | -1           | 0
  down      | 1            | 0
  left      | 0            | -1
  right     | 0            | 1
}

type Opening = typing | enter | f2 | double_click

// Leaves `digit` as the only text in the cell's editor, with the caret after it.
fn begin_edit(tab: BrowserTab, target: Str, opening: Opening, digit: Int) {
  if opening == :double_click { tab.double_click(target) } else { tab.click(target) }
  if opening is :enter | :f2 { tab.press(opening.name) }
  if opening != :typing { tab.press("ctrl+a") }
  tab.press("{digit}")
}

fn is_selected(tab: BrowserTab, row: Int, column: GridColumn) -> Bool {
  tab.attribute(cell(row, column), "aria-selected") == "true"
    and tab.count(css(".{column.panel} td[aria-selected=true]")) == 1
    and tab.is_focused(css(".{column.panel} table"))
}

test "each arrow keeps the edit and moves one cell, or moves the caret, however the edit began" {
  set_time_limit(5m)

  // These are the units of each grid's first columns, which have three of its edges.
  (panel, rows, units) = each(("risks", 3, " % k"), ("causes", 2, " %"))
  columns = units.split(' ').list()
  tab = if panel == "risks" { open_storm() } else { open_tab("/") }
  var rng = random.new(rows), trials = Opening.all.flat_map(way => Arrow.all.map(it => (way, it)))
  trials += Arrow.all.map(it => (Opening.typing, it))
  rng.shuffle(edit trials)

  for (opening, arrow) in trials {
    (row, column) = (1 + rng.below(rows), 1 + rng.below(columns.size))
    var expected = List.filled_by(columns.size, at => column_texts(tab, column_at(at + 1, panel)))

    // Two causes can't have one name, so a digit is never used in two rows.
    digit = 3 * row - rng.below(3)
    begin_edit(tab, cell(row, column_at(column, panel)), opening, digit)
    tab.press(arrow.name)

    if opening == :typing or arrow.down_by != 0 {
      expected[column - 1][row - 1] = "{digit}{columns[column - 1]}"
      (to_row, to_column) = ((row + arrow.down_by).clamp(1, rows), max(column + arrow.right_by, 1))
      expect tab.count(editor()) == 0 and is_selected(tab, to_row, column_at(to_column, panel))
    } else {
      tab.press("0")
      expect tab.value(editor()) == if arrow == :left { "0{digit}" } else { "{digit}0" }
      tab.press("escape")
    }

    expect List.filled_by(columns.size, at => column_texts(tab, column_at(at + 1, panel)))
      == expected
  }
}

test "at the grid's edge the edit is kept, and its cell stays selected" {
  (row, arrow) = each((1, "up"), (3, "down"), (2, "left"))
  tab = open_storm()
  tab.click(cell(row, :risk))
  press_all(tab, "x {arrow}")
  expect column_texts(tab, :risk)[row - 1] == "x" and is_selected(tab, row, :risk)
}

test "an arrow goes to the row that was next, though the edit reorders the rows" {
  (arrow, costs) = each(("down", "7k 20k 999k"), ("up", "7k 100k 999k"))
  tab = open_storm()
  tab.click(sort_button(:cost))
  tab.click(cell(2, :cost))
  press_all(tab, "9 9 9 {arrow} 7 enter")
  expect column_texts(tab, :cost).join(" ") == costs
}

test "a new risk's name wasn't typed over, so Left moves its caret" {
  tab = open_storm()
  tab.click(cell(1, :risk))
  tab.press("x")
  tab.click("Add risk")
  press_all(tab, "b left a enter")
  expect column_texts(tab, :risk) == ["x", "Theft", "Leak", "ab"]
}

test "Shift and an arrow still select what's been typed" {
  tab = open_storm()
  tab.click(cell(1, :cost))
  press_all(tab, "2 5 shift+left 7 enter")
  expect column_texts(tab, :cost)[0] == "27k"
}

test "Up and Down choose among the causes just while some are suggested" {
  set_time_limit(5m)
  (keys, cause, row, column) = each(
    ("s down enter", "Storm 20%", 2, GridColumn.cause),
    ("s t up enter", "Storm 20%", 2, GridColumn.cause),
    ("s t escape down", "st", 3, GridColumn.cause),
    ("s t right", "st", 2, GridColumn.precaution),
    ("x down", "x", 3, GridColumn.cause),
    ("x y up", "xy", 1, GridColumn.cause),
    ("enter down", "", 3, GridColumn.cause),
    ("enter s down enter", "Storm 20%", 2, GridColumn.cause),
    ("enter alt+down down enter", "Storm 20%", 2, GridColumn.cause),
  )
  tab = open_storm()
  tab.click(cell(2, :cause))
  press_all(tab, keys)
  expect column_texts(tab, :cause)[1] == cause and is_selected(tab, row, column)
}
