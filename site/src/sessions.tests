// Makes drawn changes from two tabs, and compares what each shows with the slow model.
import random { Rng }
import test_tabs { BrowserTab, css, open_tab, wait }
import ./figures { average, money }
import ./grids { cell, column_texts, enter }
import ./odds { Chance }
import ./pages { open_storm, reserve, set_rounding, storm_register }
import ./register { Register }
import ./rounding { Rounding }
import ./slow_register { as_it_stands, with_and_without, with_no_precautions }

with test_tabs

// What has been entered so far.
data Entered { register: Register, confidence: Chance, rounding: Rounding = :exact }

type Change = toggle | toggle_and_undo | confidence | rounding | cost | cause | cause_chance

// Only the first two of the storm's risks have a precaution.
const guarded_rows = 2

fn make(change: Change, tab: BrowserTab, edit entered: Entered, edit rng: Rng) {
  at = rng.below(guarded_rows)
  match change {
    :toggle | :toggle_and_undo => {
      tab.click(cell(at + 1, :risk))
      tab.press("space")
      if change == :toggle_and_undo { return tab.press("ctrl+z") }
      entered.register.risks[at].precaution.is_taken =
        not entered.register.risks[at].precaution.is_taken
    }
    :confidence => {
      entered.confidence = 995 - 5 * rng.below(40)
      tab.type("Confidence", "{entered.confidence}")
    }
    :rounding => {
      others = Rounding.all.filter(it => it != entered.rounding)
      entered.rounding = others[rng.below(others.size)]
      set_rounding(tab, entered.rounding.label)
    }
    :cost => {
      cost = rng.between(1, 300)
      enter(tab, cell(at + 1, :cost), "{cost}")
      entered.register.risks[at].cost = cost
    }
    :cause => {
      (typed, meant) = if entered.register.risks[at].cause == "" {
        (" sTORM", "Storm")
      } else {
        ("", "")
      }

      enter(tab, cell(at + 1, :cause), typed)
      entered.register.risks[at].cause = meant
    }
    :cause_chance => {
      percent = rng.between(5, 95)
      enter(tab, cell(1, :cause_chance), "{percent}")
      entered.register.cause_chances["Storm"] = percent * 10
    }
  }
}

// A figure may still be on its way, but one that's shown as current has to be right. This returns
// whether they've all arrived.
fn check_figures(tab: BrowserTab, entered: Entered) -> Bool {
  (register, confidence, rounding) = (entered.register, entered.confidence, entered.rounding)
  (cuts, verdicts) = (column_texts(tab, :cut), column_texts(tab, :verdict))
  for at, risk in register.risks[..guarded_rows] {
    (with_it, without_it) = with_and_without(register, at)
    cut = without_it.rounded_reserve(confidence, rounding)
      - with_it.rounded_reserve(confidence, rounding)
    if cuts[at] != "…" {
      expect cuts[at] == if cut == 0 { "none" } else { money(cut) }
    }

    price = risk.precaution.price else panic("the storm's precautions have prices")
    expect verdicts[at]
      == verdict_text(without_it.average() - with_it.average() - price * 1_000_000)
  }

  if tab.count(css(".outlook[aria-busy=true]")) == 1 {
    expect tab.is_visible("Working it out…")
    return false
  }

  check_summary(tab, register, confidence, rounding)
  not cuts.has("…")
}

fn verdict_text(gain: Int) -> Text {
  if gain > 0 { return "Yes, by {average(gain)}" }
  if gain < 0 { "No, {average(-gain)} short" } else { "Breaks even" }
}

fn check_summary(tab: BrowserTab, register: Register, confidence: Chance, rounding: Rounding) {
  outcomes = as_it_stands(register)
  needed = outcomes.rounded_reserve(confidence, rounding)
  expect reserve(tab) == money(needed)
  expect tab.texts(css(".risks footer strong")) == ["Reserve {money(needed)}"]

  exact = outcomes.reserve(confidence)
  expect tab.is_visible("Rounded up from {money(exact)}.") == (needed > exact)

  bare = with_no_precautions(register).rounded_reserve(confidence, rounding)
  expect tab.has_text(css(".comparison"), "Down from {money(bare)},") == (bare > needed)

  taken = register.risks.filter(it => it.precaution.is_taken)
  price = taken.filter_map(it => it.precaution.price).sum()
  worst = outcomes.totals().last() else panic("some total is possible")
  expect tab.texts(css(".summary dd"))
    == [money(price), money(needed + price), average(outcomes.average()), money(worst)]
}

test "whatever is shown as current is true of what's been entered, in either tab" {
  set_time_limit(5m)

  // The dearer leak sends the work to the background, where the next change may overtake it.
  (seed, leak_cost) = each((1, 20), (2, 230_000), (3, 230_000))
  var rng = random.new(seed), entered = Entered { register: storm_register(), confidence: 900 }
  tabs = [open_storm(), open_tab("/")]
  enter(tabs[0], cell(3, :cost), "{leak_cost}")
  entered.register.risks[2].cost = leak_cost

  var changes = Change.all[..] + Change.all, has_lagged = false
  rng.shuffle(edit changes)
  for change in changes {
    used = tabs[rng.below(2)]
    make(change, used, edit entered, edit rng)
    _ = check_figures(used, entered)

    // These end before the work begins, after the reserve, after one cut, and after both.
    wait([0ms, 65ms, 75ms, 1s][rng.below(4)])
    for tab in tabs {
      if not check_figures(tab, entered) { has_lagged = true }
    }
  }

  expect has_lagged == (leak_cost > 20)
  wait(1s)
  for tab in tabs { expect check_figures(tab, entered) }
}
