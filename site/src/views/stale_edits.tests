// An edit that's still open when its register is replaced, or another tab changes it.
import test_tabs { BrowserTab, css, open_tab }
import ../pages { cell, column_texts, editor, import_text, press_all, reserve }

with test_tabs

const strike = "Risk,Chance,Cost\nStrike,50,900"
const bad_cost = "Enter whole thousands"

fn choose(tab: BrowserTab, item: Str) {
  tab.click("New")
  tab.click(item)
}

fn expect_just_strike(tab: BrowserTab) {
  expect tab.count(editor()) == 0 and not tab.has_text(css("body"), bad_cost)
  expect column_texts(tab, 3) == ["900k"] and reserve(tab) == "900k"
}

type Way = import_here | new_menu | import_there

test "a bad entry doesn't move to another register" {
  set_time_limit(120s)
  way = each(Way.all)
  tab = open_tab("/")
  import_text(tab, strike)
  choose(tab, "Example register")
  tab.click(cell(1, 3))
  press_all(tab, "2 . 5 enter")
  expect tab.has_text(css("body"), bad_cost)
  match way {
    :import_here => import_text(tab, strike)
    :new_menu => choose(tab, "Strike 1 risk")
    :import_there => import_text(open_tab("/"), strike)
  }

  expect_just_strike(tab)
}

test "another tab's import discards what's being typed" {
  tab = open_tab("/")
  tab.click(cell(1, 3))
  tab.press("7")
  tab.hide()
  import_text(open_tab("/"), strike)
  tab.show()
  expect_just_strike(tab)
}

test "another tab's ordinary change leaves it open" {
  tab = open_tab("/")
  tab.click(cell(1, 3))
  tab.press("7")
  tab.hide()
  open_tab("/").click("Take the precaution against Glazing is reordered")
  tab.show()
  expect tab.value(editor()) == "7" and reserve(tab) == "258k"
}
