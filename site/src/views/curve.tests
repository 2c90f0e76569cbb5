import test_tabs { css }
import ../pages { open_storm }

with test_tabs

test "the curve steps up at each total that can happen" {
  tab = open_storm()
  tab.click("Confidence curve")
  expect tab.attribute(css("polyline.covered"), "points")
    == "0,600 20,600 20,675 40,675 40,875 60,875 60,900 60,900"
  expect tab.attribute(css("polyline.beyond"), "points")
    == "60,900 120,900 120,975 160,975 160,1000 160,1000"
  expect tab.is_visible("Chance that 60k is enough: 90.0%.")

  tab.click("Take the precaution against Flood")
  expect tab.is_visible("Chance that 40k is enough: 95.0%.")
  expect tab.attribute(css(".dot"), "x1") == "40" and tab.attribute(css(".dot"), "y1") == "950"
  expect (tab.attribute(css("polyline.bare"), "points") else "").contains("120,900 120,975")
}

test "pointing at the curve reads it out" {
  tab = open_storm()
  tab.click("Confidence curve")
  tab.point_at(css(".frame"), tab.bounding_box(css(".frame")).width * 49.5 / 160.0, 20.0)
  expect tab.is_visible("Chance that 50k is enough: 87.5%.")
}
