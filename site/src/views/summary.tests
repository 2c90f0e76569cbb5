import test_tabs { css, open_blank_tab, wait }
import ../pages { open_storm, open_with, reserve, type_confidence }
import ../register { Register }
import ../sample_rows { risk_of }
import ../screen { area_of }

with test_tabs

test "the summary has the reserve, the average and the worst case" {
  tab = open_storm()
  expect tab.is_visible("Reserve for 90% confidence") and reserve(tab) == "60k"
  expect tab.is_visible("With no precautions taken.")
  expect tab.texts(css(".summary dd")) == ["0k", "60k", "24k", "160k"]
}

test "the confidence can be picked, slid or typed, and is remembered" {
  tab = open_storm()
  tab.click("80%")
  expect reserve(tab) == "40k"
  tab.type("Confidence", "975")
  expect reserve(tab) == "120k" and tab.value("Confidence in percent") == "97.5"
  type_confidence(tab, "97.6")
  tab.reload()
  expect tab.is_visible("Reserve for 97.6% confidence") and reserve(tab) == "160k"
}

test "a confidence that isn't a percentage is turned down" {
  tab = open_storm()
  type_confidence(tab, "110")
  expect tab.is_visible("Enter a percentage from 0 to 100, such as 97.5.")
  expect reserve(tab) == "60k" and tab.value("Confidence in percent") == "90"
}

test "an empty register needs no reserve" {
  tab = open_with(Register {})
  expect reserve(tab) == "0k" and tab.texts(css(".summary dd")) == ["0k", "0k", "0k", "0k"]
  expect tab.is_visible("The range of losses appears here once a risk has a chance and a cost.")
}

test "the controls fit their panel on a small phone, even under the largest reserve" {
  set_time_limit(120s)
  (cost, shown) = each((378, "378k"), (1_000_000, "1,000,000k"))
  open_with(Register { risks: [risk_of(1, 100, cost)] }).close()
  tab = open_blank_tab()
  if each(false, true) { tab.add_touch_screen() }
  tab.visit("/")
  wait(1s)
  expect reserve(tab) == shown

  // A scroll bar may take 15 of the window's 320 pixels.
  for width in [320, 305] {
    tab.resize(width, 568)
    inside = area_of(tab, css(".summary"))
    expect inside.right < area_of(tab, css(".outlook")).right
    expect not tab.overflows_horizontally(css(".summary"))
    for box in tab.bounding_boxes(css(".summary :is(input, button, select, label)")) {
      expect inside.left <= box.x and box.x + box.width <= inside.right
    }
  }
}
