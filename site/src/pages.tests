// The steps and readings that the page's tests share, and a register that's small enough to work
// out by hand.
import json
import test_tabs { BrowserTab, css, open_tab, wait }
import ./edition { Edition }
import ./register { Register }
import ./risk { Precaution, Risk }
import ./saved_register { SavedRegister }

// A storm has a 20% chance. Then the flood follows half of the time, and the leak always does. So
// the storm costs 0, 20 or 120, with chances of 80%, 10% and 10%. With the theft, that makes:
//
//     Total          0    20    40    60   120   160
//     Chance       60%  7.5%   20%  2.5%  7.5%  2.5%
//     Up to here   60% 67.5% 87.5%   90% 97.5%  100%
pub fn storm_register() -> Register {
  pumps = Precaution { name: "Pumps", price: 5, cost_after: 10 }
  guard = Precaution { name: "Guard", price: 12, chance_after: 50 }
  var register = Register {
    risks: [
      Risk { id: 1, name: "Flood", chance: 500, cost: 100, cause: "Storm", precaution: pumps },
      Risk { id: 2, name: "Theft", chance: 250, cost: 40, precaution: guard },
      Risk { id: 3, name: "Leak", chance: 1000, cost: 20, cause: "Storm" },
    ],
  }

  register.cause_chances["Storm"] = 200
  register
}

pub fn open_with(register: Register) -> BrowserTab {
  tab = open_tab("/")
  tab.store(:local, "register", json.encode(SavedRegister(register)))
  tab.reload()
  tab
}

pub fn open_storm() -> BrowserTab { open_with(storm_register()) }

// The saved register, without its edition, which Undo and New don't take back.
pub fn saved(tab: BrowserTab) -> SavedRegister {
  text = tab.stored(:local, "register") else panic("it has been saved")
  SavedRegister { ..json.decode<SavedRegister>(text), edition: Edition {} }
}

pub fn reserve(tab: BrowserTab) -> Text { tab.texts(css(".reserve")).join("") }

pub fn press_all(tab: BrowserTab, keys: Str) {
  for key in keys.words() { tab.press(key) }
}

// The reserve, the prices, those two together, the average loss and the worst case.
pub fn summary(tab: BrowserTab) -> List<Text> { [reserve(tab)] + tab.texts(css(".summary dd")) }

pub fn average_and_worst(tab: BrowserTab) -> List<Text> { tab.texts(css(".summary dd"))[2..] }

pub fn choose_new(tab: BrowserTab, item: Str) {
  tab.click("New")
  tab.click(item)
}

pub fn import_text(tab: BrowserTab, text: Str) {
  tab.add_file("risks.csv", "text/csv", text.bytes)
  tab.type("Import CSV", "risks.csv")
}

pub fn type_confidence(tab: BrowserTab, percent: Str) {
  tab.type("Confidence in percent", percent)
  tab.press("enter")
}

pub const budget_field = "Budget for precautions"

pub fn set_budget(tab: BrowserTab, text: Str) {
  tab.type(budget_field, text)
  tab.press("enter")
}

pub const rounding_field = "Round up to"

pub fn set_rounding(tab: BrowserTab, label: Str) { tab.type(rounding_field, label) }

pub fn find_plan(tab: BrowserTab) {
  tab.click("Find a plan")
  wait(5s)
}

pub fn answer(tab: BrowserTab) -> Text { tab.texts(css(".planner .answer")).join("") }

// The figures with the plan, in the order of `summary`.
pub fn planned(tab: BrowserTab) -> List<Text> { tab.texts(css(".proposal td:nth-child(3)")) }
