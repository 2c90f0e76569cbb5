// What's clicked is what changes, wherever it is on the screen and whatever came before.
import random { Rng }
import test_tabs { BrowserTab, css, wait }
import ../grids { GridColumn, cell, column_at, column_texts, decided, taken }
import ../screen { Area, Gesture, Point, area_of, perform }
import ../visits { Setting, Visit }

with test_tabs

// A point in a grid, and what a person sees there.
data Aim { point: Point, name: Text, column: GridColumn, is_on_control: Bool }

// The rows and columns at the edges of what's in sight are the likeliest to move.
fn favoring_ends(numbers: [Int], edit rng: Rng) -> Int {
  numbers[[0, numbers.size - 1, rng.below(numbers.size)][rng.below(3)]]
}

fn draw_aim(visit: Visit, panel: Str, edit rng: Rng) -> Aim {
  tab = visit.tab
  (first_sight, sight) = (visit.sight(panel, true), visit.sight(panel, false))
  rows = tab.bounding_boxes(css(".{panel} tbody tr")).map(box => Area(box).within(sight))
  headers = tab.bounding_boxes(css(".{panel} th"))
  columns = List.filled_by(
    headers.size,
    at => Area(headers[at]).within(if at == 0 { first_sight } else { sight }),
  )
  row = favoring_ends(
    List.filled_by(rows.size, at => Int(at)).filter(at => rows[at].bottom - rows[at].top > 6.0),
    edit rng,
  )
  column = favoring_ends(
    List
      .filled_by(columns.size, at => Int(at))
      .filter(at => columns[at].right - columns[at].left > 6.0),
    edit rng,
  )

  name = column_texts(tab, column_at(1, panel))[row]
  seen = Area { ..columns[column], top: rows[row].top, bottom: rows[row].bottom }
  control =
    css(".{panel} [aria-rowindex='{row + 2}'] > :nth-child({column + 1}) :is(button, input)")
  part = if tab.count(control) == 1 { area_of(tab, control).within(seen) } else { seen }
  is_on_control = part != seen and part.has(part.middle())
  point = if is_on_control { part.middle() } else { seen.middle() }
  Aim { point, name, column: column_at(column + 1, panel), is_on_control }
}

// What's ticked in the column that this aim would change, and then in the other.
fn ticks(tab: BrowserTab, aim: Aim) -> (List<Text>, List<Text>) {
  (switched, marked) = (taken(tab, :risk).sorted(), decided(tab, :risk).sorted())
  if aim.column == :decided { (marked, switched) } else { (switched, marked) }
}

fn toggled(names: [Text], name: Str) -> List<Text> {
  if names.has(name) { names.filter(it => it != name) } else { (names + [name]).sorted() }
}

// Expects that the cell aimed at is the only one in its grid that matches the selector.
fn expect_only(tab: BrowserTab, panel: Str, selector: Str, aim: Aim) {
  expect tab.texts(css(".{panel} tr:has({selector}) > :first-child")) == [aim.name]
  expect tab.count(css(".{panel} td{selector}:not(:nth-child({aim.column.number}))")) == 0
}

fn check_press(tab: BrowserTab, panel: Str, gesture: Gesture, aim: Aim) {
  names = column_texts(tab, :risk).sorted()
  (was_ticked, others) = ticks(tab, aim)
  place = area_of(tab, css(".{panel} table"))
  perform(tab, gesture, aim.point)

  if aim.is_on_control and aim.column == :remove {
    expect column_texts(tab, :risk).sorted() == names.filter(it => it != aim.name)
    return
  }

  // The edit that the press ended may have taken this cause from the last risk that named it.
  if panel == "causes" and not column_texts(tab, column_at(1, panel)).has(aim.name) { return }

  is_editable =
    aim.column is not :take | :decided | :cut | :verdict | :remove | :cause_average | :cause_risks
  if gesture is :double_click and is_editable {
    expect tab.is_focused(css(".{panel} [aria-selected=true] input"))
    tab.press("escape")
  } else if not aim.is_on_control {
    // An edit can move a grid by part of a pixel, and the page scrolls only by whole ones.
    now = area_of(tab, css(".{panel} table"))
    expect now.left == place.left and (now.top - place.top).abs() < 1.0
  }

  expect_only(tab, panel, "[aria-selected=true]", aim)
  is_toggled = aim.is_on_control and gesture is not :double_click
  now_ticked = if is_toggled { toggled(was_ticked, aim.name) } else { was_ticked }
  expect ticks(tab, aim) == (now_ticked, others)

  tab.press("space")
  has_precaution = panel == "risks" and tab.count("Take the precaution against {aim.name}") == 1
  expect ticks(tab, aim)
    == (if has_precaution { toggled(now_ticked, aim.name) } else { now_ticked }, others)
}

fn check_any_press(visit: Visit, edit rng: Rng) {
  panel = if rng.chance(0.7) { "risks" } else { "causes" }
  visit.scroll_about(panel, edit rng)
  aim = draw_aim(visit, panel, edit rng)
  check_press(visit.tab, panel, Gesture.all[rng.below(Gesture.all.size)], aim)
  wait(1s)
}

test "a press acts on what was under it, and moves nothing" {
  set_time_limit(5m)
  setting = Setting.all[each(0..Setting.all.size)]
  visit = Visit(setting)
  var rng = random.new(Int(setting))
  elsewhere = ["Export CSV", "Confidence in percent", css(".causes table")]
  for _ in 0..10 {
    if rng.chance(0.6) { visit.tab.focus(elsewhere[rng.below(elsewhere.size)]) }
    check_any_press(visit, edit rng)
  }
}

// Types something that takes effect only when the focus leaves it. That reorders the rows, widens
// the columns, or adds or removes a warning above the causes.
fn leave_unfinished(tab: BrowserTab, edit rng: Rng) {
  (target, text) = [
    (cell(1, :cost), "{rng.between(11, 99)}"),
    (cell(2, :price), "{rng.between(1000, 99_999)}"),
    (cell(1, :cause), "x{rng.below(1000)}"),
    (cell(rng.between(1, 2), :cause_chance), "{rng.below(100)}"),
    (css(".choices input"), "{rng.below(100)}"),
  ][rng.below(5)]

  tab.double_click(target)
  tab.type(css("input:focus"), text)
}

test "a press acts on what was under it, whatever the edit that it ends may move" {
  set_time_limit(5m)
  setting = each(Setting.phone, Setting.tablet, Setting.half_a_laptop, Setting.laptop)
  visit = Visit(setting)
  var rng = random.new(100 + Int(setting))
  for order in ["Cost", "Reserve cut", "Shared cause"] {
    visit.tab.click(css("th button", text: order))
    for _ in 0..3 {
      leave_unfinished(visit.tab, edit rng)
      check_any_press(visit, edit rng)
    }
  }
}
