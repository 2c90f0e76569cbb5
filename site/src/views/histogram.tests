import test_tabs { BrowserTab, css, open_tab }
import ../pages { open_storm }

with test_tabs

// The storm's chart has a bar for nothing, and then one for each 5k up to 160k.
fn height(tab: BrowserTab, total: Int, part: Str) -> Text? {
  tab.attribute(css(".bar:nth-child({total / 5 + 1}) .{part}"), "style")
}

test "the bars are as tall as their chances, and change color after the reserve" {
  tab = open_storm()
  expect tab.texts(css(".level")) == ["0%", "20%", "40%", "60%"]
  expect tab.texts(css(".mark")) == ["0k", "50k", "100k", "150k"]
  expect height(tab, 0, "covered") == "height: 100%;"
  expect height(tab, 20, "covered") == "height: 12.5%;"
    and height(tab, 20, "beyond") == "height: 0%;"
  expect height(tab, 120, "beyond") == "height: 12.5%;"
  expect tab.is_visible("Chance of going over the reserve: 10.0%.")

  last_covered = tab.bounding_box(css(".bar:nth-child(13)"))
  expect (tab.bounding_box(css(".reserve-line")).x - last_covered.x - last_covered.width).abs()
    < 1.0
}

test "a precaution leaves the outline of the losses without it" {
  tab = open_storm()
  expect tab.count(css(".frame .bare")) == 0
  tab.click("Take the precaution against Flood")
  expect height(tab, 120, "beyond") == "height: 0%;"

  // It's one line, which rises to 12.5% of the chart's height over the bar for 120k.
  expect tab.count(css(".frame .bare")) == 1
  outline = tab.attribute(css(".frame .bare"), "points") else ""
  expect outline.starts_with("0,0 0,100 1,100 1,0 ")
  expect outline.contains(" 24,0 24,12.5 25,12.5 25,0 ")
  expect tab.bounding_box(css(".frame svg")) == tab.bounding_box(css(".bars"))
  expect height(tab, 30, "covered") == "height: 12.5%;"
}

test "pointing at a bar reads it out" {
  tab = open_storm()
  tab.hover(css(".bar:nth-child(9)"))
  expect tab.is_visible("Chance of losing 36k to 40k: 20.0%.")
  tab.hover(css(".bar:nth-child(10)"))
  expect tab.is_visible("Chance of losing 41k to 45k: 0%.")
}

test "a tail that's left off the chart is mentioned" {
  expect open_tab("/").has_text(css(".reading"), "Beyond this chart: <0.1%.")
}
