// Rounding the reserve up, wherever the page shows it.
import test_tabs { BrowserTab, css, open_tab }
import ../grids { cell, column_texts, enter }
import ../pages {
  average_and_worst, open_storm, open_with, press_all, reserve, rounding_field, set_rounding,
  type_confidence,
}
import ../register { Register }
import ../sample_rows { risk_of }
import ../screen { area_of }

with test_tabs

fn open_rounded(label: Str) -> BrowserTab {
  tab = open_tab("/")
  set_rounding(tab, label)
  tab
}

// The reserve, and what's said of its rounding.
fn headline(tab: BrowserTab) -> List<Text> { tab.texts(css(".reserve, .rounded p")) }

test "the rounded figure is the reserve in the summary, the bar and the charts" {
  tab = open_tab("/")
  expect tab.texts(css(".rounding option")) == ["None", "10k", "25k", "50k", "100k"]
  expect tab.value(rounding_field) == "exact" and headline(tab) == ["378k"]
  verdicts = column_texts(tab, :verdict)

  set_rounding(tab, "50k")
  expect headline(tab) == ["400k", "Rounded up from 378k."]
  expect tab.is_visible("Down from 450k, thanks to 2 precautions.")
  expect tab.texts(css(".summary dd")) == ["22k", "422k", "137.5k", "1,173k"]
  expect tab.has_text(css(".reading"), "Chance of going over the reserve: 7.5%.")
  expect tab.texts(css(".reserve-line, .risks footer strong")) == ["Reserve 400k", "Reserve 400k"]
  expect column_texts(tab, :verdict) == verdicts
  tab.click("Confidence curve")
  expect tab.is_visible("Chance that 400k is enough: 92.5%.")

  set_rounding(tab, "10k")
  expect headline(tab) == ["380k", "Rounded up from 378k."]
  expect tab.is_visible("Down from 410k, thanks to 2 precautions.")
  set_rounding(tab, "None")
  expect headline(tab) == ["378k"]
}

test "a cut is how far the rounded reserve moves" {
  tab = open_rounded("50k")
  expect column_texts(tab, :cut) == ["none", "none", "", "100k", "50k", "none", "none", "", "none"]
  expect tab.has_text(css(".advice"), "It makes no difference to this reserve.")
  tab.click("Take the precaution against Glazing is reordered")
  expect headline(tab) == ["300k", "Rounded up from 258k."] and column_texts(tab, :cut)[3] == "100k"
}

test "precautions that leave the rounded reserve where it was aren't thanked" {
  tab = open_storm()
  tab.click("Take the precaution against Flood")
  expect tab.is_visible("Down from 60k, thanks to 1 precaution.")
  set_rounding(tab, "100k")
  expect reserve(tab) == "100k" and tab.is_visible("No lower for taking 1 precaution.")
}

fn badged(tab: BrowserTab) -> List<Text> { tab.texts(css(".totals td:has(.badge)")) }

test "the badge is on the highest total that the reserve covers" {
  tab = open_rounded("25k")
  tab.click("80%")
  expect headline(tab) == ["250k", "Rounded up from 226k."]
  expect tab.has_text(css(".reading"), "Chance of going over the reserve: 18.4%.")
  tab.click("Every total")
  expect badged(tab) == ["Reserve 248k"]
  tab.type("Start from a total", "249")
  expect badged(tab).is_empty()
}

test "no total has the badge if the reserve covers none" {
  tab = open_with(Register { risks: [risk_of(1, 100, 30)] })
  set_rounding(tab, each("None", "50k"))
  tab.click("Every total")
  expect badged(tab) == ["Reserve 30k"]
  type_confidence(tab, "0")
  expect headline(tab) == ["0k"] and badged(tab).is_empty()
}

fn open_three_tosses() -> BrowserTab {
  tab = open_with(Register {
    risks: [risk_of(1, 50, 100), risk_of(2, 50, 200), risk_of(3, 50, 301)],
  })

  set_rounding(tab, "100k")
  tab
}

test "a multiple stays, as does 0k, and the grid stays where it is" {
  tab = open_three_tosses()
  type_confidence(tab, "50")
  expect headline(tab) == ["300k"]
  grid = area_of(tab, css(".risks"))
  type_confidence(tab, "50.1")
  expect headline(tab) == ["400k", "Rounded up from 301k."] and area_of(tab, css(".risks")) == grid
  type_confidence(tab, "10")
  expect headline(tab) == ["0k"]
}

test "the reserve never passes the sum of all the costs, and says when it stops there" {
  stop = "It stops at the sum of all the costs."
  tab = open_three_tosses()
  expect headline(tab) == ["601k", stop]
  type_confidence(tab, "87.5")
  expect headline(tab) == ["600k", "Rounded up from 501k."]

  other = open_with(Register { risks: [risk_of(1, 50, 610), risk_of(2, 1, 40)] })
  expect headline(other) == ["650k", "Rounded up from 610k.", stop]
}

test "a risk that's left out doesn't move where rounding stops, until it has a chance" {
  tab = open_three_tosses()
  tab.click("Add risk")
  press_all(tab, "x tab tab 1 0 0 enter")
  expect column_texts(tab, :cost)[3] == "100k" and reserve(tab) == "601k"
  enter(tab, cell(4, :chance), each("1", "0"))
  expect headline(tab) == ["700k", "Rounded up from 601k."]
}

test "a reserve above the worst case is on the charts, and can't be gone over" {
  tab = open_with(Register { risks: [risk_of(1, 50, 3), risk_of(2, 0, 500)] })
  set_rounding(tab, "100k")
  expect tab.texts(css(".summary dd")) == ["0k", "100k", "1.5k", "3k"]
  expect tab.is_visible("Chance of going over the reserve: 0%.")
  expect tab.attribute(css(".reserve-line"), "style") == "left: 100%;"
  tab.click("Confidence curve")
  expect tab.is_visible("Chance that 100k is enough: 100%.")
  tab.click("Every total")
  expect badged(tab) == ["Reserve 3k"]
}

test "the step is remembered and shared by tabs, and isn't in Undo or an export" {
  (tab, other) = (open_tab("/"), open_tab("/"))
  tab.click("Export CSV")
  set_rounding(tab, "50k")
  expect tab.is_disabled("Undo") and tab.stored(:local, "register") is none
  expect other.value(rounding_field) == "fifty" and reserve(other) == "400k"
  tab.click("Export CSV")
  [before, after] = tab.downloads() else panic("there were two exports")
  expect before == after

  tab.reload()
  expect tab.value(rounding_field) == "fifty" and reserve(tab) == "400k"
}

test "a saved step that can't be read opens as None" {
  tab = open_rounded("50k")
  tab.store(:local, "rounding", each("0", `"seven"`))
  tab.reload()
  expect tab.value(rounding_field) == "exact" and headline(tab) == ["378k"]
}

test "full confidence needs the worst case, which is rounded too, and none needs nothing" {
  tab = open_tab("/")
  type_confidence(tab, "100")
  expect headline(tab) == ["1,173k"] and average_and_worst(tab)[1] == "1,173k"
  set_rounding(tab, "100k")
  expect headline(tab) == ["1,200k", "Rounded up from 1,173k."]
  type_confidence(tab, "0")
  expect headline(tab) == ["0k"]
}
