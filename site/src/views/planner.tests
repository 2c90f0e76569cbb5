// The plans that Find a plan gives for registers whose best one is known, and how they're shown.
import test_tabs { BrowserTab, css, open_tab, wait }
import ../grids { cell, column_texts, enter, taken }
import ../pages {
  answer, budget_field, find_plan, import_text, open_with, planned, reserve, set_budget,
  set_rounding, summary,
}
import ../register { Register }
import ../risk { Precaution }
import ../sample_rows { risk_of }
import ../screen { area_of, click_on }
import ../visits { Visit }

with test_tabs

// The names of the precautions to take, and of those to drop.
fn changes(tab: BrowserTab) -> (Text, Text) { (listed(tab, "take"), listed(tab, "drop")) }

fn listed(tab: BrowserTab, verb: Str) -> Text {
  items = tab.texts(css("[aria-label='To {verb}'] li"))
  items.map(it => Text(it.cut_text(" against ").0)).join(", ")
}

fn figures_now(tab: BrowserTab) -> List<Text> { tab.texts(css(".proposal td:nth-child(2)")) }

test "the example's best plan changes nothing until it's taken, and is one Undo" {
  tab = open_tab("/")
  find_plan(tab)
  expect answer(tab) == "This is the best plan at 90% confidence."
  expect tab.texts(css("[aria-label='To take'] li")) == [
    "Scaffold canopy against Roof work slips 25k",
    "Performance bond against Glazing is reordered 18k",
    "Standby supplier against Opening is delayed 12k",
    "Design freeze against Late design changes 6k",
    "Site insurance against Fire on site 15k",
  ]
  expect tab.texts(css("[aria-label='To drop'] p")) == ["Nothing"]
  expect tab.texts(css(".proposal td:first-child"))
    == ["Reserve", "Precautions cost", "Reserve + precautions", "Average loss", "Worst case"]
  expect figures_now(tab) == ["378k", "22k", "400k", "137.5k", "1,173k"]
  expect planned(tab) == ["150k", "98k", "248k", "66.9k", "638k"]
  expect reserve(tab) == "378k" and tab.is_disabled("Undo")

  tab.click("Take this plan")
  expect summary(tab) == ["150k", "98k", "248k", "66.9k", "638k"]
  expect answer(tab) == "" and tab.is_focused("Find a plan")
  find_plan(tab)
  expect answer(tab) == "There's nothing to change. Your choice is the best at 90% confidence."
  expect not tab.is_visible("Take this plan")
  tab.press("ctrl+z")
  expect reserve(tab) == "378k" and tab.is_disabled("Undo")
}

test "a plan keeps within the budget" {
  tab = open_tab("/")
  set_budget(tab, "40")
  find_plan(tab)
  expect answer(tab) == "This is the best plan at 90% confidence within 40k."
  expect changes(tab) == ("Performance bond", "") and planned(tab)[..2] == ["258k", "40k"]

  // The click itself ends this entry.
  tab.type(budget_field, "38")
  find_plan(tab)
  expect changes(tab) == ("Performance bond, Design freeze", "Early survey")
  expect planned(tab)[..2] == ["290k", "38k"]

  set_budget(tab, "0")
  tab.reload()
  find_plan(tab)
  expect tab.is_visible("The precautions taken are 22k over the budget.")
  expect changes(tab) == ("", "Temporary drains, Early survey")
  expect planned(tab)[..2] == ["410k", "0k"] and figures_now(tab)[..2] == ["378k", "22k"]
}

test "a plan looks for the lowest rounded reserve plus prices" {
  tab = open_tab("/")
  set_rounding(tab, "100k")
  find_plan(tab)
  expect answer(tab) == "This is the best plan at 90% confidence."
  expect changes(tab) == ("Performance bond, Standby supplier, Design freeze, Site insurance", "")
  expect figures_now(tab)[..3] == ["400k", "22k", "422k"]
  shown = planned(tab)
  expect shown[..3] == ["200k", "73k", "273k"]
  tab.click("Take this plan")
  expect summary(tab) == shown and tab.is_visible("Rounded up from 196k.")
}

test "another tab's step withdraws the plan, and leads to another" {
  tab = open_tab("/")
  set_rounding(tab, "50k")
  set_budget(tab, "40")
  find_plan(tab)
  expect changes(tab) == ("Performance bond, Design freeze", "Early survey")
  expect planned(tab)[..2] == ["300k", "38k"]

  set_rounding(open_tab("/"), "25k")
  expect planned(tab).is_empty() and answer(tab).ends_with("so find a plan again.")
  find_plan(tab)
  expect changes(tab) == ("Performance bond", "") and planned(tab)[..2] == ["275k", "40k"]
}

test "a plan's reserves stop at the sum of all the costs too" {
  // The precaution would be worth its price if the 110k were rounded up to 200k.
  precaution = Precaution { price: 20, cost_after: 100 }
  tab = open_with(Register { risks: [risk_of(1, 50, 110, precaution: precaution)] })
  set_rounding(tab, "100k")
  find_plan(tab)
  expect answer(tab).starts_with("There's nothing to change.")
  expect figures_now(tab)[..3] == ["110k", "0k", "110k"] and summary(tab) == planned(tab)
}

test "a plan leaves what's decided, and counts its price" {
  tab = open_tab("/")
  tab.click("Take the precaution against Fire on site")
  tab.click("Decided: the precaution against Fire on site")
  tab.click("Decided: the precaution against Glazing is reordered")
  find_plan(tab)
  expect changes(tab) == ("Scaffold canopy, Standby supplier, Design freeze", "")
  expect planned(tab)[..2] == ["257k", "80k"]

  set_budget(tab, "40")
  find_plan(tab)
  expect changes(tab) == ("Design freeze", "Temporary drains")
  expect planned(tab)[..2] == ["355k", "29k"]

  set_budget(tab, "15")
  find_plan(tab)
  expect planned(tab)[..2] == ["401k", "15k"]

  set_budget(tab, "14")
  find_plan(tab)
  expect answer(tab)
    == "There's no plan, since the precautions that must stay are 1k over the budget."
  expect planned(tab).is_empty() and not tab.is_visible("Take this plan")
  tab.click("Take just those that pay")
  expect summary(tab)[..2] == ["330k", "43k"] and not answer(tab).contains("no plan")
}

test "a precaution with no price is named as passed over" {
  tab = open_tab("/")
  enter(tab, cell(4, :price), "")
  find_plan(tab)
  expect tab.texts(css(".planner .alert"))
    == ["Passed over, for want of a price or of the risk's chance or cost: “Performance bond”."]
  expect changes(tab) == ("Scaffold canopy, Standby supplier, Design freeze, Site insurance", "")
  expect planned(tab)[..2] == ["257k", "80k"]
}

test "a plan leaves a taken precaution that has no price, and the two Take buttons drop it" {
  tab = open_tab("/")
  enter(tab, cell(6, :price), "")
  find_plan(tab)
  expect tab.has_text(css(".planner .alert"), "chance or cost: “Early survey”.")
  expect changes(tab).1 == "" and planned(tab)[..2] == ["150k", "90k"]

  if each(true, false) {
    tab.click("Take just those that pay")
    expect taken(tab) == ["Temporary drains", "Performance bond", "Design freeze"]
    expect summary(tab)[..2] == ["290k", "38k"]
  } else {
    tab.click("Take none")
    expect taken(tab).is_empty() and summary(tab)[..2] == ["410k", "0k"]
  }
}

test "one that's taken on a risk with no cost stays, and counts against the budget" {
  tab = open_tab("/")
  enter(tab, cell(1, :cost), "")
  set_budget(tab, "10")
  find_plan(tab)
  expect answer(tab).ends_with("must stay are 4k over the budget.")
  expect tab.has_text(css(".planner"), "chance or cost: “Temporary drains”.")
}

const headings = "Risk,Chance,Cost,Precaution,Price,Chance after,Cost after"

test "two precautions that cut nothing alone are taken together" {
  tab = open_tab("/")
  import_text(tab, "{headings}\nA,20,100,a,10,0,\nB,20,100,b,10,0,")
  expect reserve(tab) == "100k" and column_texts(tab, :cut) == ["none", "none"]
  find_plan(tab)
  expect changes(tab) == ("a, b", "") and planned(tab)[..2] == ["0k", "20k"]
}

test "a tie goes to the lower average, in either row order" {
  (a, b) = ("A,50,100,{each("a", "z")},10,,50", "B,40,100,b,10,,50")
  tab = open_tab("/")
  import_text(tab, "{headings}\n{each("{a}\n{b}", "{b}\n{a}")}")
  set_budget(tab, "10")
  find_plan(tab)
  expect tab.texts(css(".proposal li small")) == ["against A"]
  expect planned(tab)[..4] == ["150k", "10k", "160k", "65k"]
}

test "a plan is called the best only with up to twelve open precautions" {
  set_time_limit(120s)
  tab = open_tab("/")
  lines = List.filled_by(20, at => "R{at + 1},100,{10 * (at + 1)},P{at + 1},5,,0")
  import_text(tab, "{headings}\n{lines.join("\n")}")
  set_budget(tab, "25")
  for decided in 0..=8 {
    if decided > 0 { tab.click("Decided: the precaution against R{decided}") }
    if decided is not 0 | 7 | 8 { continue }
    find_plan(tab)
    expect changes(tab) == ("P16, P17, P18, P19, P20", "")
      and planned(tab)[..2] == ["1,200k", "25k"]
    expect answer(tab).contains("A better one may exist") == (decided < 8)
    expect answer(tab).contains("the best") == (decided == 8)
  }
}

test "with no open precautions there's nothing to change" {
  tab = open_with(Register {})
  find_plan(tab)
  expect answer(tab).starts_with("There's nothing to change, since no precaution is open.")
}

test "a click finds its button, though the edit that it ends brings up a warning" {
  tab = Visit.to_example(1366, 1300).tab
  tab.double_click(cell(3, :cost))
  tab.type(css("input:focus"), "")
  click_on(tab, "Find a plan")
  wait(5s)
  expect answer(tab) == "This is the best plan at 90% confidence."
}

test "a click finds its cause, though the edit that it ends withdraws the plan above" {
  tab = Visit.to_example(1366, 768).tab
  find_plan(tab)
  tab.double_click(cell(1, :cause_chance))
  tab.type(css("input:focus"), "40")
  target = cell(2, :cause_chance)
  tab.hover(target)
  before = area_of(tab, target)
  click_on(tab, target)
  expect planned(tab).is_empty() and tab.attribute(target, "aria-selected") == "true"
  expect (area_of(tab, target).top - before.top).abs() < 1.0
}

test "a plan fits a phone, with long names and large figures" {
  name = "Underpinning".repeat(6)
  risks = [
    risk_of(1, 100, 99_000, precaution: Precaution { name, price: 10_000, cost_after: 1234 }),
    risk_of(2, 33, 7, precaution: Precaution { price: 1_000_000, is_taken: true }),
    risk_of(3, 50, 7, precaution: Precaution { name }),
  ]

  tab = open_with(Register { risks })
  tab.resize(320, 568)
  find_plan(tab)
  expect changes(tab) == (name, "The precaution")
  expect not tab.overflows_horizontally(css("html"))
  panel = area_of(tab, css(".planner"))
  for box in tab.bounding_boxes(css(".planner :is(li, td, p, span, button)")) {
    expect box.x + box.width < panel.right
  }
}
