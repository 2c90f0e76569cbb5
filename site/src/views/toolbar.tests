import test_tabs { css, open_tab, wait }
import ../example { example }
import ../grids { cell, column_texts }
import ../pages { choose_new, import_text, open_storm, reserve }

with test_tabs

test "changes are undone and redone, by the buttons or the keys" {
  tab = open_storm()
  expect tab.is_disabled("Undo") and tab.is_disabled("Redo")
  tab.click(cell(1, :risk))
  tab.press("space")
  tab.press("ctrl+z")
  expect reserve(tab) == "60k"
  tab.press("ctrl+shift+z")
  expect reserve(tab) == "40k"

  tab.click("Remove Theft")
  tab.click("Undo")
  expect column_texts(tab, :risk) == ["Flood", "Theft", "Leak"]
  tab.click("Redo")
  tab.reload()
  expect column_texts(tab, :risk) == ["Flood", "Leak"]
}

test "starting again can be undone" {
  tab = open_storm()
  choose_new(tab, "Empty register")
  expect reserve(tab) == "0k"
  tab.click("Undo")
  expect reserve(tab) == "60k"
  choose_new(tab, "Example register")
  expect reserve(tab) == "378k"
}

test "Undo can't erase another tab's work" {
  tab = open_storm()
  tab.click("Remove Theft")
  open_tab("/").click("Remove Leak")
  expect column_texts(tab, :risk) == ["Flood"] and tab.is_disabled("Undo")
}

test "an exported register can be imported in another browser, more than once" {
  tab = open_storm()
  tab.click("Take the precaution against Flood")
  tab.click("Export CSV")
  file = tab.downloads()[0]
  expect file.text().lines()[1] == "Flood,50,100,Storm,20,Pumps,5,,10,yes,no"

  other = open_tab("/", browser: "colleague")
  other.add_file(file.name, "text/csv", file.body)
  for _ in 0..2 {
    other.type("Import CSV", file.name)
    expect reserve(other) == "40k"
    other.click("Remove Theft")
  }
}

test "a faulty file changes nothing" {
  tab = open_storm()
  import_text(tab, "Risk,Chance,Cost\nIce,often,3")
  expect tab.has_text(css(".toast"), "On line 2, the chance isn't") and reserve(tab) == "60k"
}

test "a file that's too large changes nothing" {
  tab = open_tab("/")
  import_text(tab, "Risk,Chance,Cost\nStrike,50,900" + "\n".repeat(2_000_000))
  expect tab.has_text(css(".toast"), "That file is too large, or wasn't saved as “CSV UTF-8”.")
  expect reserve(tab) == "378k"
}

test "the help opens and closes" {
  tab = open_storm()
  tab.click("Help")
  expect tab.has_text(css("dialog"), "Take or drop the row's precaution")
  tab.click("Close")
  expect tab.count(css("dialog")) == 0
}

test "a column called “Shared causes” keeps its risks together" {
  tab = open_storm()
  import_text(tab, "Risk,Chance,Cost,Shared causes\nIce,50,30,Frost\nBurst,50,20,Frost")
  expect column_texts(tab, :cause) == ["Frost", "Frost"]
}

test "an import says which columns it skipped, and what that does to the risks" {
  tab = open_storm()
  import_text(tab, "Risk,Chance,Cost,Trigger,Owner\nIce,50,30,Frost,Ana\nBurst,50,20,Frost,Bo")
  wait(1m)
  expect tab.has_text(css(".toast"), "Skipped “Trigger”, “Owner”.")
  expect tab.has_text(css(".toast"), "With no “Shared cause” column, every risk is independent.")
}

test "a file in another unit is refused, and the page says which is needed" {
  (headings, named, unit) = each(
    ("Chance,Cost (£m)", "“Cost (£m)”", "thousands"),
    ("Chance,Cost (£)", "“Cost (£)”", "thousands"),
    ("Chance (0-1),Cost", "“Chance (0-1)”", "percent"),
  )
  tab = open_tab("/")
  import_text(tab, "Risk,{headings}\nTunnel,50,2\nBridge,20,5")
  expect reserve(tab) == "378k" and tab.is_disabled("Undo")
  expect tab.has_text(css(".toast"), named) and tab.has_text(css(".toast"), unit)
}

test "a file that spells out the right units brings no warning" {
  tab = open_tab("/")
  import_text(tab, "Risk,Chance (percent),Cost (£'000)\nTunnel,50,2000\nBridge,20,5000")
  expect reserve(tab) == "5,000k" and tab.count(css(".toast")) == 1
  expect tab.has_text(css(".toast"), "Imported 2 risks.")
}

test "columns that are skipped may have headings alike" {
  tab = open_storm()
  import_text(
    tab,
    "Risk,Chance,Cost,{each("Notes,Notes", "Owner (risk),Owner (action)")}\nIce,50,3,a,b",
  )
  expect column_texts(tab, :risk) == ["Ice"]
}

test "whichever heading of an export is changed, the import says so" {
  set_time_limit(120s)
  tab = open_storm()
  (first_line, some(lines)) = register_csv.encode(example()).cut('\r') else panic("it has lines")
  headings: List<Text> = first_line.replace("\u{feff}", "").split(',').list().map(it => Text(it))

  for at, heading in headings {
    name = heading.cut('(').0.trim()
    for changed in ["Our {name}", "{name} (per 1000)", "{heading} (old)", ""] {
      var edited = copy headings
      edited[at] = changed
      tab.reload()
      import_text(tab, "{edited.join(",")}{lines}")

      said = tab.texts(css(".toast")).join(" ")
      named = if changed == "" { "column {at + 1}" } else { "“{changed}”" }
      is_missed = at < 3 and not changed.starts_with(name)
      expect said.contains(if is_missed { "The file needs columns called" } else { named })
    }
  }
}

test "chances that look like fractions aren't converted, and the warning stays" {
  tab = open_tab("/")
  import_text(tab, "Risk,Chance,Cost\nA,0.3,100\nB,0.5,200")
  wait(1m)
  expect column_texts(tab, :chance) == ["0.3%", "0.5%"] and reserve(tab) == "0k"
  expect tab.has_text(css(".toast"), "“Chance”")
  expect tab.has_text(css(".toast"), "0.3 is read as 0.3%, not 30%.")
  tab.click(css(".toast button"))
  wait(1s)
  expect tab.count(css(".toast")) == 0
}

test "a unit, or a figure over 1, shows that they aren't fractions" {
  (heading, first, second, needed) = each(
    ("Chance (%)", "0.3", "0.5", "0k"),
    ("Chance", "0.3%", "0.5", "0k"),
    ("Chance", "0.3", "50", "200k"),
  )
  tab = open_tab("/")
  import_text(tab, "Risk,{heading},Cost\nA,{first},100\nB,{second},200")
  wait(1m)
  expect tab.count(css(".toast")) == 0 and reserve(tab) == needed
}
