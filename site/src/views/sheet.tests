import test_tabs { BrowserTab, css, open_tab }
import ../pages { cell, column_texts, editor, open_with, reserve }
import ../register { Register }
import ../sample_rows { risk_of }
import ../screen { area_of, click_on, current_cell, move_to }

with test_tabs

fn open_example(width: Int = 1366, height: Int = 768) -> BrowserTab {
  tab = open_tab("/")
  tab.resize(width, height)
  tab
}

fn taken(tab: BrowserTab) -> List<Text> { tab.texts(css("tr:has(:checked) > :nth-child(5)")) }

fn selected(tab: BrowserTab) -> List<Text> { tab.texts(css(".risks td[aria-selected=true]")) }

test "a click leaves its row where it was, and Space reaches that row" {
  (width, height) = each((1366, 768), (1366, 650), (1536, 730))
  tab = open_example(width, height)
  before = tab.bounding_box(cell(1, 1))
  click_on(tab, cell(1, 1))
  expect tab.bounding_box(cell(1, 1)) == before and selected(tab) == ["Basement floods"]
  tab.press("space")
  expect taken(tab) == ["Early survey"] and reserve(tab) == "395k"
}

test "typing reaches the cell that was clicked" {
  tab = open_example()
  click_on(tab, cell(1, 3))
  for key in ["5", "0", "0", "enter"] { tab.press(key) }
  expect column_texts(tab, 3)[0..4] == ["500k", "90k", "37k", "220k"] and reserve(tab) == "401k"
}

test "a double click opens the cell under it" {
  tab = open_example()
  click_on(tab, cell(1, 3), :double_click)
  expect tab.value(editor()) == "180"
}

test "a first click on a switch takes its precaution" {
  tab = open_example()
  click_on(tab, "Take the precaution against Glazing is reordered")
  expect taken(tab) == ["Temporary drains", "Performance bond", "Early survey"]
  expect reserve(tab) == "258k"
}

test "a click finds its row after the focus has been elsewhere" {
  tab = open_example()
  click_on(tab, cell(3, 1))
  click_on(tab, "95%")
  expect reserve(tab) == "443k"
  click_on(tab, cell(2, 1))
  tab.press("space")
  expect taken(tab) == ["Temporary drains", "Scaffold canopy", "Early survey"]
  expect reserve(tab) == "401k"
}

test "a click finds its row in a long register" {
  tab = open_example()
  header = "Risk,Chance,Cost,Precaution,Price,Cost after\n"
  lines = List.filled_by(30, at => "R{at + 1},100,{at + 1},P{at + 1},1,0\n")
  tab.add_file("risks.csv", "text/csv", (header + lines.join("")).bytes)
  tab.type("Import CSV", "risks.csv")
  expect reserve(tab) == "465k"
  click_on(tab, cell(2, 1))
  tab.press("space")
  expect taken(tab) == ["P2"] and reserve(tab) == "463k"
}

test "a click finds its row at the end of the largest register" {
  set_time_limit(120s)
  tab = open_with(Register { risks: List.filled_by(200, at => risk_of(at + 1, 50, 0)) })
  tab.resize(1366, 768)
  tab.scroll_by(css(".risks .sheet"), 0.0, 10_000.0)
  tab.scroll_by(css("h1"), 0.0, -10_000.0)
  click_on(tab, cell(189, 3))
  for key in ["7", "enter"] { tab.press(key) }
  expect column_texts(tab, 3).find("7k") == 188 and reserve(tab) == "7k"
}

test "the arrows bring the last row out from under the bar" {
  tab = open_example()
  click_on(tab, cell(1, 1))
  for _ in 0..8 { tab.press("down") }
  expect tab.texts(current_cell(tab)) == ["Fire on site"]
  box = tab.bounding_box(current_cell(tab))
  expect box.y >= 0.0 and (box.y + box.height).floor() <= tab.bounding_box(css(".risks footer")).y
  tab.press("space")
  expect reserve(tab) == "353k"
}

test "dragging selects the cells between its ends" {
  tab = open_example()
  end = area_of(tab, cell(3, 3)).middle()
  move_to(tab, area_of(tab, cell(2, 2)).middle())
  tab.pointer_down()
  move_to(tab, end)
  tab.pointer_up()
  move_to(tab, area_of(tab, cell(5, 5)).middle())
  expect selected(tab) == ["80%", "90k", "50%", "37k"]
}

test "a finger that comes down after a tap doesn't drag from it" {
  tab = open_example()
  click_on(tab, cell(1, 1), :tap)
  tab.finger_down(cell(4, 1), 20.0, 20.0)
  expect selected(tab) == ["Basement floods"]
}
