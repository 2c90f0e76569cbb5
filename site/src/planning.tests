// When a search ends, and when a plan is withdrawn.
import json
import test_tabs { BrowserTab, css, open_tab, wait }
import ./example { example }
import ./grids { cell, enter }
import ./pages { answer, find_plan, open_with, planned, reserve, set_budget, set_rounding, summary }
import ./register { Register }
import ./risk { Precaution }
import ./sample_rows { risk_of }
import ./saved_register { SavedRegister }

with test_tabs

const withdrawn = "The register, confidence, rounding or budget has changed, so find a plan again."

fn expect_withdrawn(tab: BrowserTab) {
  expect answer(tab) == withdrawn and planned(tab).is_empty()
  expect not tab.is_visible("Take this plan") and not tab.is_visible("Cancel")
}

test "a new confidence withdraws the plan, and so does a toggle in another tab" {
  tab = open_tab("/")
  find_plan(tab)
  tab.click("99%")
  expect_withdrawn(tab)
  find_plan(tab)
  expect planned(tab)[..2] == ["305k", "98k"] and tab.is_visible("Take this plan")
  other = open_tab("/")
  other.click("Take the precaution against Fire on site")
  expect_withdrawn(tab)
  other.click("Undo")
  expect_withdrawn(tab)
}

type Change = confidence | rounding | budget | toggle | mark | name | cause_chance

fn make(change: Change, tab: BrowserTab, turn: Int) {
  match change {
    :confidence => tab.type("Confidence", "{905 + 5 * turn}")
    :rounding => set_rounding(tab, ["10k", "None"][turn])
    :budget => set_budget(tab, "{5000 + turn}")
    :toggle => tab.click(css(".risks [aria-rowindex='2'] [role=switch]"))
    :mark => tab.click(css(".risks [aria-rowindex='2'] .decided"))
    :name => enter(tab, cell(1, :risk), "Name {turn}")
    :cause_chance => enter(tab, cell(1, :cause_chance), "{41 + turn}")
  }
}

// Its search takes several turns in the background.
fn long_search() -> Register {
  precaution = Precaution { price: 100, cost_after: 0 }
  Register { risks: List.filled_by(8, at => risk_of(at, 33, 4000 + at, "Storm", precaution)) }
}

test "any change, from either tab, withdraws the plan or ends the search" {
  set_time_limit(5m)
  is_searching = each(false, true)
  tab = open_with(if is_searching { long_search() } else { example() })
  for turn, changer in [tab, open_tab("/")] {
    for change in Change.all {
      if is_searching { tab.click("Find a plan") } else { find_plan(tab) }
      expect tab.is_visible(if is_searching { "Cancel" } else { "Take this plan" })
      make(change, changer, turn)
      expect_withdrawn(tab)
      wait(5s)
      expect_withdrawn(tab)
    }
  }
}

test "what changes nothing leaves the plan" {
  tab = open_tab("/")
  find_plan(tab)
  tab.click("90%")
  set_rounding(tab, "None")
  set_budget(tab, "lots")
  tab.click(css("th button", text: "Cost"))
  tab.click("Take this plan")
  expect reserve(tab) == "150k"
}

test "a plan can't be taken after a change that this tab hasn't heard of yet" {
  renamed = json.encode(SavedRegister(example())).replace("Fire on site", "Fire")
  (key, text) =
    each(("confidence", "990"), ("rounding", `"ten"`), ("budget", "5"), ("register", renamed))
  tab = open_tab("/")
  find_plan(tab)
  tab.store(:local, key, text, is_heard: false)
  tab.click("Take this plan")
  expect_withdrawn(tab)
  expect summary(tab)[1] == "22k" and tab.has_text(css(".toast"), "the plan is out of date")
}

test "when two tabs have plans, taking one withdraws the other" {
  (tab, other) = (open_tab("/"), open_tab("/"))
  other.click("Find a plan")
  find_plan(tab)
  expect planned(other) == planned(tab)
  other.click("Take this plan")
  expect_withdrawn(tab)
  expect reserve(tab) == "150k"
}

test "a plan can be taken when the browser's storage is full" {
  tab = open_tab("/")
  tab.set_storage_full(true)
  tab.click("99%")
  set_budget(tab, "40")
  find_plan(tab)
  shown = planned(tab)
  tab.click("Take this plan")
  expect summary(tab) == shown and shown[1] != "22k"
}

test "a search shows its progress, leaves the page usable, and can be cancelled" {
  tab = open_with(long_search())
  wait(1s)
  tab.click("Find a plan")
  wait(25ms)
  expect answer(tab) == "Searching…" and tab.attribute(css("progress"), "max") == "256"
  tried = (tab.attribute(css("progress"), "value") else "").to_int() else 0
  expect 0 < tried < 256 and tab.has_text(css(".searching"), "{tried} of 256 choices tried.")
  tab.click("Every total")
  expect tab.is_visible("Total loss")

  tab.click("Cancel")
  wait(5s)
  expect answer(tab) == "The search was cancelled." and planned(tab).is_empty()
  expect tab.is_focused("Find a plan") and tab.is_disabled("Undo")
  find_plan(tab)
  expect planned(tab)[..2] == ["0k", "800k"]
}
