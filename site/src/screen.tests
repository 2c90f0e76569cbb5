// Uses the page by where things are in the window, as a person does. A step such as `tab.click`
// scrolls to its target first, and the simulated browser has no layout at all.
import test_tabs { BoundingBox, BrowserTab, css }

pub data Point { x: F64, y: F64 }

pub data Area { left: F64, top: F64, right: F64, bottom: F64 }

pub fn Area.new(box: BoundingBox) -> Area {
  Area { left: box.x, top: box.y, right: box.x + box.width, bottom: box.y + box.height }
}

pub fn Area.middle(self) -> Point {
  Point { x: (@left + @right) / 2.0, y: (@top + @bottom) / 2.0 }
}

pub fn Area.has(self, point: Point) -> Bool {
  @left <= point.x < @right and @top <= point.y < @bottom
}

// If the two don't meet, its edges are crossed.
pub fn Area.within(self, other: Area) -> Area {
  Area {
    left: max(@left, other.left),
    top: max(@top, other.top),
    right: min(@right, other.right),
    bottom: min(@bottom, other.bottom),
  }
}

pub fn area_of(tab: BrowserTab, target: Str) -> Area { Area(tab.bounding_box(target)) }

pub fn move_to(tab: BrowserTab, point: Point) {
  root = area_of(tab, css("html"))
  tab.point_at(css("html"), point.x - root.left, point.y - root.top)
}

pub type Gesture = click | double_click | tap

pub fn perform(tab: BrowserTab, gesture: Gesture, point: Point) {
  match gesture {
    :click => {
      move_to(tab, point)
      tab.pointer_down()
      tab.pointer_up()
    }
    :double_click => {
      move_to(tab, point)
      tab.double_click(css("html"))
    }
    :tap => {
      root = area_of(tab, css("html"))
      tab.finger_down(css("html"), point.x - root.left, point.y - root.top)
      tab.finger_up()
    }
  }
}

pub fn click_on(tab: BrowserTab, target: Str, gesture: Gesture = :click) {
  perform(tab, gesture, area_of(tab, target).middle())
}

pub fn current_cell(tab: BrowserTab, panel: Str = "risks") -> Text {
  id = tab.attribute(css(".{panel} table"), "aria-activedescendant")
  css("[id='{id else panic("a grid has a current cell")}']")
}
