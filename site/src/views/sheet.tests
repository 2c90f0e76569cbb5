import test_tabs { BrowserTab, css }
import ../grids { cell, column_at, column_texts, decided, editor, sort_button, taken }
import ../pages { import_text, open_with, press_all, reserve }
import ../register { Register }
import ../sample_rows { risk_of }
import ../screen { Gesture, Point, area_of, click_on, current_cell, move_to, perform }
import ../visits { Visit }

with test_tabs

// A press that strayed to the next column would have set a Decided mark.
fn expect_taken(tab: BrowserTab, names: [Text]) {
  expect taken(tab) == names and decided(tab).is_empty()
}

fn selected(tab: BrowserTab) -> List<Text> { tab.texts(css(".risks td[aria-selected=true]")) }

test "a click leaves its row where it was, and Space reaches that row" {
  (width, height) = each((1366, 768), (1366, 650), (1536, 730))
  tab = Visit.to_example(width, height).tab
  before = tab.bounding_box(cell(1, :risk))
  click_on(tab, cell(1, :risk))
  expect tab.bounding_box(cell(1, :risk)) == before and selected(tab) == ["Basement floods"]
  tab.press("space")
  expect_taken(tab, ["Early survey"])
  expect reserve(tab) == "395k"
}

test "typing reaches the cell that was clicked" {
  tab = Visit.to_example().tab
  click_on(tab, cell(1, :cost))
  press_all(tab, "5 0 0 enter")
  expect column_texts(tab, :cost)[0..4] == ["500k", "90k", "37k", "220k"] and reserve(tab) == "401k"
}

test "a double click opens the cell under it" {
  tab = Visit.to_example().tab
  click_on(tab, cell(1, :cost), :double_click)
  expect tab.value(editor()) == "180"
}

test "a first click on a switch takes its precaution" {
  tab = Visit.to_example().tab
  click_on(tab, "Take the precaution against Glazing is reordered")
  expect_taken(tab, ["Temporary drains", "Performance bond", "Early survey"])
  expect reserve(tab) == "258k"
}

test "a click finds its row after the focus has been elsewhere" {
  tab = Visit.to_example().tab
  click_on(tab, cell(3, :risk))
  click_on(tab, "95%")
  expect reserve(tab) == "443k"
  click_on(tab, cell(2, :risk))
  tab.press("space")
  expect_taken(tab, ["Temporary drains", "Scaffold canopy", "Early survey"])
  expect reserve(tab) == "401k"
}

test "a click finds its row in a long register" {
  tab = Visit.to_example().tab
  header = "Risk,Chance,Cost,Precaution,Price,Cost after\n"
  lines = List.filled_by(30, at => "R{at + 1},100,{at + 1},P{at + 1},1,0\n")
  import_text(tab, header + lines.join(""))
  expect reserve(tab) == "465k"
  click_on(tab, cell(2, :risk))
  tab.press("space")
  expect_taken(tab, ["P2"])
  expect reserve(tab) == "463k"
}

test "a click finds its row at the end of the largest register" {
  set_time_limit(120s)
  tab = open_with(Register { risks: List.filled_by(200, at => risk_of(at + 1, 50, 0)) })
  tab.resize(1366, 768)
  tab.scroll_by(css(".risks .sheet"), 0.0, 10_000.0)
  tab.scroll_by(css("h1"), 0.0, -10_000.0)
  click_on(tab, cell(189, :cost))
  press_all(tab, "7 enter")
  expect column_texts(tab, :cost).find("7k") == 188 and reserve(tab) == "7k"
}

test "the arrows bring the last row out from under the bar" {
  tab = Visit.to_example().tab
  click_on(tab, cell(1, :risk))
  for _ in 0..8 { tab.press("down") }
  expect tab.texts(current_cell(tab)) == ["Fire on site"]
  box = tab.bounding_box(current_cell(tab))
  expect box.y >= 0.0 and (box.y + box.height).floor() <= tab.bounding_box(css(".risks footer")).y
  tab.press("space")
  expect reserve(tab) == "353k"
}

test "dragging selects the cells between its ends" {
  tab = Visit.to_example().tab
  end = area_of(tab, cell(3, :cost)).middle()
  move_to(tab, area_of(tab, cell(2, :chance)).middle())
  tab.pointer_down()
  move_to(tab, end)
  tab.pointer_up()
  move_to(tab, area_of(tab, cell(5, :precaution)).middle())
  expect selected(tab) == ["80%", "90k", "50%", "37k"]
}

test "a drag follows the pointer every way, and back to where it began" {
  tab = Visit.to_example().tab
  move_to(tab, area_of(tab, cell(3, :cost)).middle())
  tab.pointer_down()
  for row in 2..=4 {
    for column in 2..=4 {
      move_to(tab, area_of(tab, cell(row, column_at(column))).middle())
      expect selected(tab).size == ((row - 3).abs() + 1) * ((column - 3).abs() + 1)
    }
  }
}

test "a finger that comes down after a tap doesn't drag from it" {
  tab = Visit.to_example().tab
  click_on(tab, cell(1, :risk), :tap)
  tab.finger_down(cell(4, :risk), 20.0, 20.0)
  expect selected(tab) == ["Basement floods"]
}

// The cheapest risk is about to become the dearest, which will move every other row up.
fn open_sorted_with_edit() -> BrowserTab {
  tab = Visit.to_example().tab
  click_on(tab, sort_button(:cost))
  click_on(tab, cell(1, :cost))
  press_all(tab, "9 9 9")
  tab
}

test "a press finds its cell though the edit that it ends reorders the rows" {
  tab = open_sorted_with_edit()
  gesture = each(Gesture.click, Gesture.double_click, Gesture.tap)
  click_on(tab, css("td", text: "90k"), gesture)
  if gesture is not :double_click { tab.press("enter") }
  expect tab.value(editor()) == "90" and column_texts(tab, :cost).last() == "999k"
}

test "a press finds its switch though the edit that it ends reorders the rows" {
  tab = open_sorted_with_edit()
  click_on(tab, "Take the precaution against Roof work slips", each(Gesture.click, Gesture.tap))
  expect_taken(tab, ["Scaffold canopy", "Early survey", "Temporary drains"])
}

test "a click finds the bar's button though the edit that it ends brings up a warning" {
  tab = Visit.to_example(1920, 1000).tab
  click_on(tab, cell(4, :cause))
  tab.press("x")
  click_on(tab, "Take it")
  expect tab.has_text(css(".alert"), "“x” counts as certain")
  expect_taken(tab, ["Temporary drains", "Performance bond", "Early survey"])
}

test "a double click opens its cell though the bar grows over it" {
  tab = Visit.to_example(700, 1100).tab
  click_on(tab, cell(3, :risk))
  row = area_of(tab, cell(4, :cost))
  tab.resize(700, (row.bottom + 53.0).to_int_clamped(0, 2000))
  point = Point { x: row.middle().x, y: row.bottom - 3.0 }
  expect point.y < area_of(tab, css(".risks footer")).top
  perform(tab, :double_click, point)
  expect tab.value(editor()) == "220"
}

test "a click that slips over its row's edge stays in its row, until it's a drag" {
  (slip, expected) = each((3.0, "180k"), (12.0, "180k 90k"))
  tab = Visit.to_example().tab
  area = area_of(tab, cell(1, :cost))
  start = Point { x: area.middle().x, y: area.bottom - 1.5 }
  move_to(tab, start)
  tab.pointer_down()
  for distance in [2.5, slip] { move_to(tab, Point { ..start, y: start.y + distance }) }
  tab.pointer_up()
  expect selected(tab).join(" ") == expected
}

test "picking a suggested cause doesn't move the page" {
  tab = Visit.to_example().tab
  before = area_of(tab, cell(1, :cause))
  click_on(tab, cell(1, :cause))
  press_all(tab, "s u")
  click_on(tab, test_tabs.role(:option, "Supplier fails"))
  expect column_texts(tab, :cause)[0] == "Supplier fails 15%"
    and area_of(tab, cell(1, :cause)) == before
}

test "a cause opens in place at the very bottom of the window" {
  tab = Visit.to_example().tab
  target = cell(1, :cause_chance)
  tab.scroll_by(css("h1"), 0.0, area_of(tab, target).bottom - 760.0)
  before = area_of(tab, target)
  click_on(tab, target, :double_click)
  expect tab.value(editor()) == "30" and area_of(tab, target) == before
}
