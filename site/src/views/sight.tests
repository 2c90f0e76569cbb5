// The cell that the keys move to is always in sight.
import random
import test_tabs { css }
import ../grids { cell, column_at }
import ../screen { area_of, click_on, current_cell }
import ../visits { Setting, Visit }

with test_tabs

// How many pixels of the current cell are hidden, at whichever edge is worst. A cell that's too
// wide for a phone has only to fill the room that there is.
fn hidden_pixels(visit: Visit, panel: Str) -> F64 {
  area = area_of(visit.tab, current_cell(visit.tab, panel))
  sight = visit.sight(panel, area.left == area_of(visit.tab, cell(1, column_at(1, panel))).left)
  excess = max((area.right - area.left) - (sight.right - sight.left), 0.0)
  across = max(sight.left - area.left, area.right - sight.right) - excess
  max(across, max(sight.top - area.top, area.bottom - sight.bottom))
}

// The page scrolls by whole pixels, so part of one may stay hidden.
fn check_keys(visit: Visit, keys: Str, panel: Str = "risks") {
  for key in keys.words() {
    visit.tab.press(key)
    expect hidden_pixels(visit, panel) < 1.0
  }
}

test "the arrows keep clear of a bar that takes several lines" {
  visit = Visit.to_example(each(1024, 700, 390), 768)
  visit.tab.click(cell(1, :risk))
  check_keys(visit, "down ".repeat(8))
}

test "Tab into a grid shows its current cell" {
  visit = Visit(:laptop)
  visit.tab.scroll_by(css(".risks .sheet"), 0.0, 800.0)
  visit.tab.focus("Add risk")
  check_keys(visit, "tab")
}

test "the current cell is followed when an edit sends its row far away" {
  visit = Visit(:laptop)
  click_on(visit.tab, css("th button", text: "Cost"))
  click_on(visit.tab, cell(1, :cost))
  check_keys(visit, each("9 9 enter", "9 9 tab", "9 9 down", "9 9 up", "9 9 left", "delete"))
}

test "ending an edit in full view doesn't move the page" {
  tab = Visit.to_example().tab
  before = area_of(tab, cell(1, :cost))
  click_on(tab, cell(1, :cost))
  tab.press("5")
  tab.press(each("enter", "escape"))
  expect area_of(tab, cell(1, :cost)) == before
}

test "a new risk is in sight, even if adding it ends a faulty edit" {
  visit = Visit(:laptop)
  click_on(visit.tab, css("th button", text: "Cost"))
  click_on(visit.tab, cell(1, :cost))
  visit.tab.press("x")
  click_on(visit.tab, "Add risk")
  expect hidden_pixels(visit, "risks") < 1.0
}

const moves: List<Text> = [
  "up", "down", "left", "right", "pageup", "pagedown", "home", "end", "ctrl+up", "ctrl+down",
  "shift+down", "space", "home tab", "end shift+tab", "home enter escape", "home right 5 enter",
  "home right 9 0 tab",
]

test "the current cell is in sight after any keys" {
  set_time_limit(5m)
  setting = Setting.all[each(0..Setting.all.size)]
  visit = Visit(setting)
  var rng = random.new(Int(setting))

  // In this order, Space and an edit both move their row.
  visit.tab.click(css("th button", text: "Reserve cut"))
  for (panel, before) in [
    ("risks", css(".risks .primary")),
    ("causes", "Find a plan"),
  ] {
    visit.tab.click(css(".risks td", text: "Risk 1"))
    visit.tab.focus(before)
    visit.scroll_about(panel, edit rng)
    keys = List.filled_by(10, _ => moves[rng.below(moves.size)]).join(" ")
    check_keys(visit, "tab {keys}", panel)
  }
}
