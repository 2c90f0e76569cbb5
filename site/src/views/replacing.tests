// What becomes of a register that New or Import replaces.
import json
import random
import test_tabs { BrowserTab, css, open_tab, wait }
import ../grids { cell, column_texts, enter }
import ../pages {
  choose_new, import_text, open_storm, open_with, press_all, reserve, saved, storm_register,
}
import ../risk { Risk }

with test_tabs

// What the New menu has after its two fixed items.
fn listed(tab: BrowserTab) -> List<Text> {
  tab.click("New")
  items = tab.texts(css("[role=menuitem]"))
  tab.press("escape")
  items[2..]
}

fn import_named(tab: BrowserTab, name: Str) { import_text(tab, "Risk,Chance,Cost\n{name},50,10") }

test "a register outlasts a look at the example, and a reload" {
  tab = open_tab("/")
  import_text(tab, "Risk,Chance (percent),Cost (£'000)\nTunnel,50,2000\nBridge,20,5000")
  choose_new(tab, "Example register")
  choose_new(tab, "Empty register")
  tab.reload()
  expect listed(tab) == ["Tunnel 2 risks"]
  choose_new(tab, "Tunnel 2 risks")
  expect reserve(tab) == "5,000k"
  tab.click("Undo")
  expect reserve(tab) == "0k" and column_texts(tab, :risk).is_empty()
}

test "the five most recently replaced are listed, newest first" {
  set_time_limit(120s)
  tab = open_tab("/")
  for number in 1..=7 { import_named(tab, "R{number}") }
  expect listed(tab) == [6, 5, 4, 3, 2].map(it => "R{it} 1 risk")
  choose_new(tab, "R4 1 risk")
  expect column_texts(tab, :risk) == ["R4"]
  expect listed(tab) == [7, 6, 5, 4, 3].map(it => "R{it} 1 risk")
}

type Step = import_file | reopen | empty | example | rename | reload

// A register is known here by its one risk's name, and "" is one that isn't kept.
test "after any steps in two tabs, both list the registers that were replaced last" {
  set_time_limit(5m)
  tabs = [open_tab("/"), open_tab("/")]
  var rng = random.new(each(1, 2)), open = "", kept = List<Text>()
  var steps = Step.all[..] + Step.all + List.filled(9, Step.import_file) + [:reopen, :reopen]
  rng.shuffle(edit steps)

  for at, step in steps {
    tab = tabs[rng.below(2)]
    var next = ""
    match step {
      :import_file => {
        next = "R{rng.below(8)}"
        import_named(tab, next)
      }
      :reopen => {
        next = kept.get(rng.below(5)) else continue
        choose_new(tab, "{next} 1 risk")
      }
      :empty => choose_new(tab, "Empty register")
      :example => choose_new(tab, "Example register")
      :rename => {
        if open == "" { continue }
        open = "Edit {at}"
        enter(tab, cell(1, :risk), open)
        continue
      }
      :reload => {
        tab.reload()
        continue
      }
    }

    if open != "" {
      kept = [open] + kept.filter(it => it != open)
      kept.truncate(5)
      if step == :reopen and not kept.has(next) { kept.push(next) }
    }

    open = next
    if open != "" { expect column_texts(tab, :risk) == [open] }
    expect listed(tabs[at % 2]) == kept.map(it => "{it} 1 risk")
  }
}

test "a register comes back exactly, at the present confidence" {
  var register = storm_register()
  register.risks[0].name = ""
  register.risks[1].precaution.is_taken = true
  register.risks.insert(1, Risk { id: 9, name: "“Odd”, \\ name", cause: "Strike" })
  tab = open_with(register)
  before = tab.stored(:local, "register")
  choose_new(tab, "Empty register")
  tab.click("95%")
  tab.reload()
  choose_new(tab, "Unnamed risk 4 risks")
  expect json.encode(saved(tab)) == before
  expect tab.is_visible("Reserve for 95% confidence") and listed(tab) == ["Unnamed risk 4 risks"]
}

test "the example is kept once it's been edited, but not for its precautions" {
  tab = open_tab("/")
  tab.click("Take the precaution against Fire on site")
  choose_new(tab, "Example register")
  expect listed(tab).is_empty()
  enter(tab, cell(1, :cause_chance), "31")
  choose_new(tab, "Example register")
  expect listed(tab) == ["Basement floods 9 risks"]
}

test "a file that's refused replaces nothing, and so keeps nothing" {
  tab = open_storm()
  import_text(tab, "Risk,Chance,Cost (£m)\nIce,5,1")
  expect listed(tab).is_empty()
}

test "the oldest stays listed when it's chosen, and pushes no other out" {
  set_time_limit(120s)
  tab = open_tab("/")
  for number in 1..=6 { import_named(tab, "R{number}") }
  choose_new(tab, "R1 1 risk")
  expect listed(tab) == [6, 5, 4, 3, 2, 1].map(it => "R{it} 1 risk")
}

test "a register that can't be kept is replaced only after a yes, whichever way" {
  tab = open_tab("/")
  import_named(tab, "Old")
  import_named(tab, "Mine")
  tab.set_storage_full(true)
  way = each("Empty register", "Example register", "Old 1 risk", "Import")

  for answer in ["Cancel", "Replace it"] {
    if way == "Import" { import_named(tab, "Theirs") } else { choose_new(tab, way) }
    expect tab.has_text(css("dialog"), "can't be kept") and column_texts(tab, :risk) == ["Mine"]
    tab.click(answer)
    expect (column_texts(tab, :risk) == ["Mine"]) == (answer == "Cancel")
    expect tab.count(css("dialog")) == 0
  }

  tab.click("Undo")
  expect column_texts(tab, :risk) == ["Mine"] and listed(tab) == ["Old 1 risk"]
}

test "nothing is asked if there's nothing to lose" {
  tab = open_storm()
  choose_new(tab, "Example register")
  tab.set_storage_full(true)
  choose_new(tab, "Flood 3 risks")
  choose_new(tab, "Empty register")
  expect tab.count(css("dialog")) == 0 and reserve(tab) == "0k"
}

test "what another tab has just saved is kept, even if this one hasn't heard of it" {
  tab = open_tab("/")
  tab.store(:local, "register", `{"risks":[{"id":1,"name":"Theirs"}]}`, is_heard: false)
  if each(true, false) { tab.click("Start your own") } else { choose_new(tab, "Empty register") }
  expect listed(tab) == ["Theirs 1 risk"]
}

test "a kept register can be reached by the keys" {
  tab = open_storm()
  choose_new(tab, "Empty register")
  tab.press_in("New", "enter")
  press_all(tab, "down down enter")
  expect reserve(tab) == "60k"
}

test "each way of opening a register says what it did, apart from Start your own" {
  tab = open_tab("/")
  tab.click("Start your own")
  import_named(tab, "Ice")
  var said = tab.texts(css(".toast"))
  for item in ["Example register", "Ice 1 risk", "Empty register"] {
    wait(1m)
    choose_new(tab, item)
    said += tab.texts(css(".toast"))
  }

  expect said.map(it => Text(it.cut_text(" Undo brings back what was here.").0)) == [
    "Imported 1 risk.",
    "Opened the example.",
    "Opened a kept register.",
    "Started an empty register.",
  ]
}

test "importing the oldest again isn't choosing it, and so doesn't keep it listed" {
  set_time_limit(120s)
  tab = open_tab("/")
  for number in [1, 2, 3, 4, 5, 6, 1] { import_named(tab, "R{number}") }
  expect listed(tab) == [6, 5, 4, 3, 2].map(it => "R{it} 1 risk")
}
