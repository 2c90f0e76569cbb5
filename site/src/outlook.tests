import test_tabs { css, wait }
import ./grids { column_texts }
import ./pages { open_with, reserve, set_rounding, storm_register }
import ./sample_rows { risk_of }

with test_tabs

// The storm, with every cost 2,000 times greater.
fn large_register() -> Register {
  var register = storm_register()
  for edit risk in register.risks {
    risk.cost = risk.cost.map(cost => cost * 2000)
    risk.precaution.cost_after = risk.precaution.cost_after.map(cost => cost * 2000)
  }

  register
}

test "a large register is worked out in the background, and old figures are marked meanwhile" {
  tab = open_with(large_register())
  wait(1s)
  expect reserve(tab) == "120,000k" and tab.count(css(".outlook[aria-busy=true]")) == 0

  tab.click("Take the precaution against Flood")
  expect tab.count(css(".outlook[aria-busy=true]")) == 1 and tab.is_visible("Working it out…")
  expect column_texts(tab, :cut) == ["…", "…", ""]

  // A second change overtakes the first. With the guard too, exactly 99% of totals are up to
  // 80,000k.
  tab.click("99%")
  wait(1s)
  expect reserve(tab) == "140,000k" and column_texts(tab, :cut) == ["180,000k", "60,000k", ""]
}

test "a new confidence alone puts the reserve and the cuts out of date" {
  tab = open_with(large_register())
  wait(1s)
  expect column_texts(tab, :cut) == ["40,000k", "none", ""]

  tab.click("99%")
  expect tab.count(css(".outlook[aria-busy=true]")) == 1 and tab.is_visible("Working it out…")
  expect column_texts(tab, :cut) == ["…", "…", ""]

  wait(1s)
  expect reserve(tab) == "320,000k" and column_texts(tab, :cut) == ["180,000k", "80,000k", ""]
}

test "so does a new rounding" {
  var register = large_register()
  register.risks[2].cost = 40_001
  tab = open_with(register)
  wait(1s)
  expect reserve(tab) == "120,001k"

  set_rounding(tab, "25k")
  expect tab.count(css(".outlook[aria-busy=true]")) == 1 and tab.is_visible("Working it out…")
  expect column_texts(tab, :cut) == ["…", "…", ""]

  wait(1s)
  expect reserve(tab) == "120,025k" and column_texts(tab, :cut) == ["40,025k", "none", ""]
}

test "the largest register is worked out" {
  set_time_limit(120s)
  tab = open_with(Register { risks: List.filled_by(200, id => risk_of(id, 50, 5000)) })
  wait(1s)

  // 200 coin tosses give at most 108 heads 88.5% of the time, and at most 109 heads 91.1% of it.
  expect reserve(tab) == "545,000k"
}

test "the confidence can be changed before the first figures have arrived" {
  tab = open_with(large_register())
  expect tab.is_visible("Working out the reserve…") and tab.is_visible("99%")
  tab.click("99%")
  wait(1s)
  expect reserve(tab) == "320,000k"
}

test "no field or button waits for the figures, apart from the charts' own" {
  tab = open_with(large_register())
  controls = css(":is(input, button, select):not([role=tab])")
  expect tab.is_visible("Working out the reserve…")
  meanwhile = tab.texts(controls)
  wait(1s)
  expect reserve(tab) == "120,000k"
  expect tab.texts(controls) == meanwhile
}

test "the first figures don't interrupt a confidence that's being typed" {
  tab = open_with(large_register())
  tab.type("Confidence in percent", "99")
  expect tab.is_visible("Working out the reserve…")
  wait(1s)
  tab.press("enter")
  wait(1s)
  expect reserve(tab) == "320,000k"
}
