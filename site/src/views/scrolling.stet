// Takes back a scroll that nobody asked for.
import browser

// Where a box is in the window, how far what's inside it has been scrolled, and how far down the
// page the window reaches.
pub type Place { box: browser.Element, top: F64, scroll_left: F64, scroll_top: F64, reach: F64 }

pub fn Place.new(box: browser.Element) -> Place {
  Place {
    box,
    top: box.get_bounding_client_rect().top,
    scroll_left: box.scroll_left,
    scroll_top: box.scroll_top,
    reach: window.scroll_y + F64(document.element("html").client_height),
  }
}

pub fn Place.restore(self) {
  // A page that has got shorter couldn't otherwise be scrolled back as far.
  document.element("html").style.set_property("--held-length", "{@reach}px")
  @box.scroll_to(@scroll_left, @scroll_top)
  window.scroll_by(0, @box.get_bounding_client_rect().top - @top)
}
