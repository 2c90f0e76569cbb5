import test_tabs { css }
import ../grids { cell, column_texts, editor, enter, sort_button }
import ../pages { open_storm, reserve }
import ../risk { Precaution }

with test_tabs

test "each precaution shows its cut in the reserve, and whether it pays" {
  tab = open_storm()

  // Pumps save 20% × 50% × 90 = 9 for a price of 5, and the guard 20% × 40 = 8 for 12.
  expect column_texts(tab, :verdict) == ["Yes, by 4k", "No, 4k short", ""]

  // With pumps, 95% of totals are up to 40. With the guard only 89.5% are, so 60 is still needed.
  expect column_texts(tab, :cut) == ["20k", "none", ""]
  tab.click("99%")
  expect column_texts(tab, :cut) == ["90k", "40k", ""]
  expect tab.attribute(css("[aria-rowindex='3'] .track span"), "style") == "width: 44%;"
}

test "the space bar takes a precaution and drops it again" {
  tab = open_storm()
  tab.click(cell(1, :risk))
  tab.press("space")
  expect reserve(tab) == "40k" and tab.is_visible("Reserve 40k")
  expect tab.is_visible("Down from 60k, thanks to 1 precaution.")
  expect tab.texts(css(".summary dd")) == ["5k", "45k", "15k", "70k"]
  expect tab.texts(css(".advice")) == [
    "“Pumps” costs 5k and saves 9k on average, so it pays for itself. It cuts the reserve by 20k.",
  ]

  tab.press("down")
  expect tab.has_text(css(".advice"), "doesn't pay for itself. It would cut the reserve by 10k.")
  tab.press("up")
  tab.press("space")
  expect reserve(tab) == "60k" and column_texts(tab, :risk) == ["Flood", "Theft", "Leak"]
}

test "a click on the switch toggles once, and so does a space after it, however long it's held" {
  tab = open_storm()
  tab.click("Take the precaution against Theft")
  expect tab.is_visible("No lower for taking 1 precaution.")
  tab.press("up")
  tab.key_down("space")
  tab.key_repeat("space")
  tab.key_up("space")
  expect tab.count(css("td :checked")) == 2 and reserve(tab) == "30k"
}

test "a space toggles nothing in an editor, on a header or in a row with no precaution" {
  tab = open_storm()
  tab.click(cell(1, :precaution))
  for key in ["a", "space", "b", "enter"] { tab.press(key) }
  expect column_texts(tab, :precaution)[0] == "a b"
  tab.press_in(sort_button(:cost), "space")
  tab.click(cell(1, :risk))
  tab.press("space")
  expect column_texts(tab, :risk) == ["Leak", "Theft", "Flood"]
  expect tab.count(css("td :checked")) == 0 and tab.count(editor()) == 0
}

test "a precaution stays taken while its price is changed" {
  tab = open_storm()
  tab.click("Take the precaution against Flood")
  enter(tab, cell(1, :price), "9")
  expect column_texts(tab, :verdict)[0] == "Breaks even" and reserve(tab) == "40k"
  enter(tab, cell(1, :price), "")
  expect column_texts(tab, :verdict)[0] == "needs a price" and reserve(tab) == "40k"
}

test "precautions can be chosen by buttons, one or all at once" {
  tab = open_storm()
  tab.click(cell(2, :risk))
  tab.click("Take it")
  expect tab.is_checked("Take the precaution against Theft") and tab.is_visible("Drop it")
  tab.click("Take just those that pay")
  expect reserve(tab) == "40k" and not tab.is_checked("Take the precaution against Theft")
  tab.click("Take none")
  expect reserve(tab) == "60k" and tab.is_disabled("Take none")
}

test "a saving that's just over its price doesn't look equal to it" {
  tab = open_storm()
  enter(tab, cell(1, :chance), "28")
  tab.press("up")

  // Pumps now save 20% × 28% × 90.
  expect tab.has_text(css(".advice"), "costs 5k and saves 5.04k on average, so it pays for itself.")
}

test "the advice's verdict always follows from the two figures that it gives" {
  (price, cost) = (each(0, 1, 5), each(1, 7, 90))
  for chance in 0..=1000 {
    risk = Risk { id: 1, chance, cost, precaution: Precaution { price, cost_after: 0 } }
    said = on_average(Register { risks: [risk] }, risk)
    [costs, saves] = said.words().list().filter_map(word => (try word.strip_suffix("k")).to_float())
      else panic("the advice has two figures")
    expect said.ends_with("so it pays for itself.") == (saves > costs)
    expect said.ends_with("so it doesn't pay for itself.") == (saves < costs)
  }
}
