// Keeps an open edit from being lost, or saved half typed, when the person goes somewhere else.
import browser
import router

pub helper guard(is_editing: Bool) {
  task ask_before_leaving {
    run while is_editing

    await router.ask_before_leaving("Leave without keeping what you're typing?")
  }

  // An editor saves when it's left. One that's still the page's focused element has only been left
  // for another tab or window, and gets the focus back afterward, so it isn't told.
  pub fn listen(box: HTMLElement) {
    box.on_blur(
      event => if event.target_element == document.active_element { event.stop_propagation() },
      capture: true,
    )
  }
}
