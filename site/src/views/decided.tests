// The Decided mark in the risks' grid.
import test_tabs { BrowserTab, css, open_tab }
import ../grids { cell, decided, enter, paste }
import ../pages { choose_new, import_text, open_storm, press_all, reserve }

with test_tabs

fn reserve_and_prices(tab: BrowserTab) -> (Text, Text) {
  (reserve(tab), tab.texts(css(".summary dd"))[0])
}

// Site insurance is bought, and the bond is ruled out.
fn open_with_two_decided() -> BrowserTab {
  tab = open_tab("/")
  tab.click("Take the precaution against Fire on site")
  tab.click("Decided: the precaution against Fire on site")
  tab.click("Decided: the precaution against Glazing is reordered")
  tab
}

test "Space or Enter in its cell sets the mark, which takes nothing and can be undone" {
  key = each("space", "enter")
  tab = open_storm()
  tab.click(cell(1, :cost_after))
  press_all(tab, "right right {key}")
  expect decided(tab) == ["Pumps"] and reserve(tab) == "60k"
  expect tab.has_text(css(".risks footer"), "for Decided")

  // The leak has no precaution to mark.
  press_all(tab, "down {key} down {key} up up {key}")
  expect decided(tab) == ["Guard"] and tab.count(css("td .decided")) == 2
  press_all(tab, "ctrl+z")
  expect decided(tab) == ["Pumps", "Guard"]
  press_all(tab, "ctrl+z ctrl+z")
  expect decided(tab).is_empty() and tab.is_disabled("Undo")
}

test "the two Take buttons leave what's decided, which can still be switched by hand" {
  tab = open_with_two_decided()
  tab.click("Take just those that pay")
  expect reserve_and_prices(tab) == ("330k", "43k")
  tab.click("Take none")
  expect reserve_and_prices(tab) == ("401k", "15k") and tab.is_disabled("Take none")
  expect tab.is_visible("Down from 410k, thanks to 1 precaution.")
  tab.click("Take the precaution against Fire on site")
  expect reserve_and_prices(tab) == ("410k", "0k")
  expect decided(tab) == ["Performance bond", "Site insurance"]
}

test "marks outlast a reload, and an export and import" {
  tab = open_with_two_decided()
  tab.reload()
  expect decided(tab) == ["Performance bond", "Site insurance"]
  tab.click("Export CSV")
  tab.click("Start your own")
  expect tab.stored(:local, "kept") is none
  import_text(tab, tab.downloads()[0].text())
  expect decided(tab) == ["Performance bond", "Site insurance"]
}

test "a mark outlasts an edit or a paste in its row, but not its precaution" {
  tab = open_storm()
  tab.click("Decided: the precaution against Theft")
  enter(tab, cell(2, :price), "")
  tab.click(cell(2, :risk))
  paste(tab, "Burglary\nLeak\nIce\t5\t5\t\tSalt")
  expect decided(tab) == ["Guard"] and tab.count(css("td .decided")) == 3
  enter(tab, cell(2, :precaution), "")
  enter(tab, cell(2, :chance_after), "")
  enter(tab, cell(2, :precaution), "Dog")
  expect decided(tab).is_empty()
}

test "a kept register has its marks" {
  tab = open_storm()
  tab.click("Decided: the precaution against Theft")
  for item in ["Empty register", "Flood 3 risks"] { choose_new(tab, item) }
  expect decided(tab) == ["Guard"]
}
