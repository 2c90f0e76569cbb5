// Uses the page by where things are in the window, as a person does. A step such as `tab.click`
// scrolls to its target first, and the simulated browser has no layout at all.
import test_tabs { BoundingBox, BrowserTab, css }

pub data Point { x: F64, y: F64 }

pub fn middle(box: BoundingBox) -> Point {
  Point { x: box.x + box.width / 2.0, y: box.y + box.height / 2.0 }
}

pub fn move_to(tab: BrowserTab, point: Point) {
  body = tab.bounding_box(css("body"))
  tab.point_at(css("body"), point.x - body.x, point.y - body.y)
}

pub fn click_at(tab: BrowserTab, point: Point) {
  move_to(tab, point)
  tab.pointer_down()
  tab.pointer_up()
}

pub fn double_click_at(tab: BrowserTab, point: Point) {
  move_to(tab, point)
  tab.double_click(css("body"))
}

pub fn click_on(tab: BrowserTab, target: Str) { click_at(tab, middle(tab.bounding_box(target))) }

pub fn current_cell(tab: BrowserTab, panel: Str = "risks") -> Text {
  id = tab.attribute(css(".{panel} table"), "aria-activedescendant")
  css("[id='{id else panic("a grid has a current cell")}']")
}
