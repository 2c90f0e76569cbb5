import test_tabs { css, open_tab }
import ../grids { cell, column_texts, enter, paste }
import ../pages {
  average_and_worst, choose_new, import_text, open_storm, open_with, press_all, reserve,
  storm_register,
}

with test_tabs

test "a cause lists its risks, and its chance moves the reserve" {
  tab = open_storm()
  expect tab.texts(css(".causes td")) == ["Storm", "20%", "14k", "Flood, Leak"]
  enter(tab, cell(1, :cause_chance), "40")
  expect reserve(tab) == "120k" and column_texts(tab, :cause) == ["Storm 40%", "", "Storm 40%"]
}

test "a risk joins a cause however its name is typed" {
  tab = open_storm()
  enter(tab, cell(2, :cause), " STORM ")
  expect tab.texts(css(".causes td")) == ["Storm", "20%", "16k", "Flood, Theft, Leak"]
  tab.click("80%")
  expect reserve(tab) == "0k"
}

test "a new cause counts as certain, and says so, until it has a chance" {
  tab = open_storm()
  enter(tab, cell(2, :cause), "Strike")
  expect tab.has_text(css(".alert"), "“Strike” counts as certain") and reserve(tab) == "60k"
  enter(tab, cell(2, :cause_chance), "0")
  expect tab.count(css(".alert")) == 0 and reserve(tab) == "20k"
}

test "a cause is renamed in all its risks, but can't be left nameless" {
  tab = open_storm()
  enter(tab, cell(1, :cause_name), "Gale")
  enter(tab, cell(1, :cause_name), " ")
  expect tab.has_text(css(".toast"), "A cause needs a name.")
  expect column_texts(tab, :cause) == ["Gale 20%", "", "Gale 20%"] and reserve(tab) == "60k"
}

test "a cause goes with the last risk that names it" {
  tab = open_storm()
  tab.click("Remove Flood")
  enter(tab, cell(2, :cause), "")
  expect tab.is_visible("To add a cause, type its name in a risk's Shared cause cell.")
}

test "a known cause can be picked, by the keys or the pointer" {
  tab = open_storm()
  tab.click(cell(2, :cause))
  tab.press("s")
  tab.press("t")
  if each(true, false) {
    tab.press("down")
    tab.press("enter")
  } else {
    tab.click(test_tabs.role(:option, "Storm"))
  }

  expect column_texts(tab, :cause) == ["Storm 20%", "Storm 20%", "Storm 20%"]
  expect tab.is_focused(css(".risks table"))
}

test "a typed cause is kept on leaving its cell, and dropped by Escape" {
  tab = open_storm()
  tab.click(cell(2, :cause))
  tab.press("x")
  tab.press("escape")
  expect column_texts(tab, :cause)[1] == ""
  tab.press("x")
  tab.press("y")
  tab.click(css("h1"))
  expect column_texts(tab, :cause)[1] == "xy"
}

test "a cause's average loss allows for the precautions that are taken" {
  tab = open_storm()
  tab.click("Take the precaution against Flood")
  expect column_texts(tab, :cause_average) == ["5k"]
}

test "a new cause doesn't take a chance that was left over in a saved register" {
  var register = storm_register()
  register.cause_chances["Strike"] = 0
  tab = open_with(register)
  enter(tab, cell(2, :cause), "Strike")
  expect reserve(tab) == "60k" and tab.has_text(css(".alert"), "“Strike” counts as certain")
}

test "a cause that's typed without its space joins the known one" {
  tab = open_tab("/")
  enter(tab, cell(6, :cause), "Wetwinter")
  expect column_texts(tab, :cause)[5] == "Wet winter 30%"
  expect column_texts(tab, :cause_name) == ["Wet winter", "Supplier fails"]
}

test "two spellings are one cause, whether they're imported, saved or kept" {
  tab = open_tab("/")
  first = `{"id":1,"name":"A","chance":1000,"cost":80,"cause":"Design / build"}`
  second = `{"id":2,"name":"B","chance":1000,"cost":120,"cause":"Design/build"}`
  chances = `{"Design / build":200,"Design/build":200}`
  earlier = "\{\"risks\":[{first},{second}],\"cause_chances\":{chances}}"
  match each("imported", "saved", "kept") {
    "imported" => import_text(
      tab,
      "Risk,Chance,Cost,Shared cause,Cause chance\nA,100,80,Design / build,20\nB,100,120,Design/build,20",
    )
    "saved" => tab.store(:local, "register", earlier)
    else => {
      tab.store(:local, "kept", "[{earlier}]")
      choose_new(tab, "A 2 risks")
    }
  }

  expect tab.texts(css(".causes td")) == ["Design / build", "20%", "40k", "A, B"]
  expect reserve(tab) == "200k"
}

test "a cause whose chance is deleted counts as certain" {
  tab = open_tab("/")
  tab.click(cell(1, :cause_chance))
  tab.press("delete")
  expect tab.has_text(css(".alert"), "“Wet winter” counts as certain")
  expect reserve(tab) == "443k" and average_and_worst(tab)[0] == "219.8k"
}

test "a cause can be given another spelling of its own name" {
  tab = open_tab("/")
  tab.click(cell(1, :cause_name))
  paste(tab, "WETWINTER", panel: "causes")
  expect column_texts(tab, :cause)[..3] == ["WETWINTER 30%", "WETWINTER 30%", "WETWINTER 30%"]
  expect reserve(tab) == "378k"
}

test "it can't be given a spelling of another's" {
  tab = open_tab("/")
  tab.click(cell(1, :cause_name))
  press_all(tab, "s u p p l i e r f a i l s enter")
  expect tab.has_text(css(".toast"), "There's already a cause called “supplierfails”.")
  expect column_texts(tab, :cause_name) == ["Wet winter", "Supplier fails"]
}
