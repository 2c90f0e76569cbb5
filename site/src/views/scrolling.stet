// When a grid scrolls. It never does at a press, and after a key it goes just far enough to show
// the current cell. presses.stet tells it of a press.
import browser
import extra/data_table/cells { Cell }

// The bar at the bottom of the window grows with what it says.
var bar_height = 0.0

pub fn keep_clear_of(bar: HTMLElement) {
  ResizeObserver(_ => {
    @bar_height = bar.get_bounding_client_rect().height
    document.element("html").style.set_property("--bar-height", "{@bar_height}px")
  }).observe(bar)
}

// `current` is the grid's current cell, and `current_id` is that cell's element.
pub helper keeper(current: Cell?, current_id: HtmlName?, is_editing: Bool) {
  var scroller: HTMLElement? = none
  var follows_keys = false

  // `box` is the element in which the grid's table scrolls.
  pub fn listen(box: HTMLElement) {
    @scroller = box
    window.on_wheel(_ => stop_following(), passive: true)
    window.on_keydown(event => @follows_keys = box.contains(event.target_element), capture: true)

    // Tab is let go in the element that it has moved to.
    window.on_keyup(event => if event.key == "Tab" {
      @follows_keys = box.query_selector("table:focus") is not none
      show_current()
    })
  }

  pub fn stop_following() { @follows_keys = false }

  // Takes back any scroll that's on its way, before that's shown.
  pub action hold_still(place: Place) {
    skip if running

    await next_draw()

    // The focus has only now left any field outside this grid, which changes the page again.
    await next_draw()
    if place.box.matches(":focus-within") { place.restore() }
    show_current()
  }

  // The cursor focuses the table at the end of an edit too.
  task hold_after_edit {
    run while not is_editing

    if @scroller is some(box) { hold_still(Place(box)) }
  }

  // A sorted row moves when its figures change, and the bar may grow after the cursor has scrolled.
  task follow_current {
    restart on current, @bar_height

    show_current()
  }

  fn show_current() {
    if @follows_keys and current_id is some(id) { Window.scroll_into_view(id) }
  }
}

// Where a box is in the window, how far what's inside it has been scrolled, and how far down the
// page the window reaches.
pub type Place { box: HTMLElement, top: F64, scroll_left: F64, scroll_top: F64, reach: F64 }

pub fn Place.new(box: HTMLElement) -> Place {
  Place {
    box,
    top: box.get_bounding_client_rect().top,
    scroll_left: box.scroll_left,
    scroll_top: box.scroll_top,
    reach: window.scroll_y + F64(document.element("html").client_height),
  }
}

fn Place.restore(self) {
  // A page that has got shorter couldn't otherwise be scrolled back as far.
  document.element("html").style.set_property("--held-length", "{@reach}px")
  @box.scroll_to(@scroll_left, @scroll_top)
  window.scroll_by(0, @box.get_bounding_client_rect().top - @top)
}
