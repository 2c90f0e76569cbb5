import test_tabs { BrowserTab, css, open_tab }
import ../pages { budget_field, set_budget }

with test_tabs

fn warnings(tab: BrowserTab) -> List<Text> { tab.texts(css(".planner .alert")) }

test "the page says by how much the precautions taken pass the budget" {
  tab = open_tab("/")
  expect tab.value(budget_field) == "" and warnings(tab).is_empty()
  set_budget(tab, "22")
  expect warnings(tab).is_empty()
  set_budget(tab, "21k")
  expect warnings(tab) == ["The precautions taken are 1k over the budget."]
  tab.click("Take the precaution against Fire on site")
  expect warnings(tab) == ["The precautions taken are 16k over the budget."]
  set_budget(tab, " ")
  expect tab.value(budget_field) == "" and warnings(tab).is_empty()
}

test "the budget is remembered and shared by tabs, and 0 isn't blank" {
  (typed, shown) = each(("0", "0"), ("9,007,199,254,740,993", "9007199254740993"), ("", ""))
  (tab, other) = (open_tab("/"), open_tab("/"))
  set_budget(tab, "7")
  set_budget(tab, typed)
  expect other.value(budget_field) == shown and tab.is_disabled("Undo")
  tab.reload()
  expect tab.value(budget_field) == shown
  expect tab.is_visible("The precautions taken are 22k over the budget.") == (typed == "0")
}

test "a bad budget is refused" {
  before = each("40", "")
  tab = open_tab("/")
  set_budget(tab, before)
  for bad in ["-1", "12.5", "1,5", "lots", "k", "9".repeat(20)] {
    set_budget(tab, bad)
    expect tab.value(budget_field) == before
  }

  expect tab.has_text(css(".toasts"), "Enter whole thousands, such as 40 for 40,000")
}

test "the budget doesn't bind the Take buttons" {
  tab = open_tab("/")
  set_budget(tab, "0")
  tab.click("Take just those that pay")
  expect tab.texts(css(".summary dd"))[..2] == ["46k", "287k"]
}
