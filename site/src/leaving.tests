// Leaving the page while there's work that isn't saved.
import test_tabs { BrowserTab }
import ./pages { cell, editor, open_storm }

with test_tabs

fn asks_at_a_reload(tab: BrowserTab) -> Bool {
  tab.reload()
  tab.browser_messages().has("Leave site?")
}

test "a reload asks before it drops what's being typed" {
  tab = open_storm()
  tab.double_click(cell(1, 1))
  tab.type(editor(), "The river bursts its banks")
  expect asks_at_a_reload(tab)
}
