// What becomes of a register that New or Import replaces.
import test_tabs { BrowserTab, css, open_tab }
import ../pages { column_texts, import_text, reserve }

with test_tabs

fn choose(tab: BrowserTab, item: Str) {
  tab.click("New")
  tab.click(item)
}

// What the New menu has after its two fixed items.
fn listed(tab: BrowserTab) -> List<Text> {
  tab.click("New")
  items = tab.texts(css("[role=menuitem]"))
  tab.press("escape")
  items[2..]
}

fn import_named(tab: BrowserTab, name: Str) { import_text(tab, "Risk,Chance,Cost\n{name},50,10") }

test "a register outlasts a look at the example, and a reload" {
  tab = open_tab("/")
  import_text(tab, "Risk,Chance (percent),Cost (£'000)\nTunnel,50,2000\nBridge,20,5000")
  choose(tab, "Example register")
  choose(tab, "Empty register")
  tab.reload()
  expect listed(tab) == ["Tunnel 2 risks"]
  choose(tab, "Tunnel 2 risks")
  expect reserve(tab) == "5,000k"
  tab.click("Undo")
  expect reserve(tab) == "0k" and column_texts(tab, 1).is_empty()
}

test "the five most recently replaced are listed, newest first" {
  set_time_limit(120s)
  tab = open_tab("/")
  for number in 1..=7 { import_named(tab, "R{number}") }
  expect listed(tab) == [6, 5, 4, 3, 2].map(it => "R{it} 1 risk")
  choose(tab, "R4 1 risk")
  expect column_texts(tab, 1) == ["R4"]
  expect listed(tab) == [7, 6, 5, 4, 3].map(it => "R{it} 1 risk")
}
