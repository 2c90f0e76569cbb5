// Pasting lines from a spreadsheet into the risks' grid.
import test_tabs { BrowserTab, css, open_tab }
import ../pages { average_and_worst, cell, column_texts, reserve }

with test_tabs

fn paste(tab: BrowserTab, text: Str) { tab.paste(css(".risks [role=grid]"), text) }

// Nothing has the focus, as after Start your own.
fn paste_on_page(tab: BrowserTab, text: Str) { tab.paste(css("h1"), text) }

fn open_empty() -> BrowserTab {
  tab = open_tab("/")
  tab.click("Start your own")
  tab
}

const three_lines =
  "Fire on site\t2\t400\t\nPump fails\t50\t100\twet winter\nPermit is late\t20\t60\t\n"

test "lines that run past the last row become new risks, which one Undo takes back" {
  tab = open_tab("/")
  tab.click(cell(9, 1))
  paste(tab, three_lines)
  expect column_texts(tab, 1)[8..] == ["Fire on site", "Pump fails", "Permit is late"]
  expect column_texts(tab, 1, panel: "causes") == ["Wet winter", "Supplier fails"]
  expect reserve(tab) == "401k" and average_and_worst(tab) == ["164.5k", "1,333k"]
  expect tab.has_text(css(".toast"), "Added 2 risks.")
  tab.click("Undo")
  expect column_texts(tab, 1).size == 9 and reserve(tab) == "378k" and tab.is_disabled("Undo")
}

test "one bad cell stops the whole paste, and is named" {
  tab = open_tab("/")
  tab.click(cell(9, 1))
  paste(tab, three_lines.replace("20", "high"))
  expect column_texts(tab, 1).size == 9 and reserve(tab) == "378k" and tab.is_disabled("Undo")
  expect tab.has_text(css(".toast"), "Nothing was changed. In line 3, Chance: Enter a percentage")
}

test "an empty register takes a paste, and says so" {
  tab = open_empty()
  expect tab.has_text(css(".risks .empty"), "paste rows from a spreadsheet")
  paste_on_page(tab, "A\t50\t100\nB\t50\t200\nC\t50\t300")
  expect column_texts(tab, 1) == ["A", "B", "C"] and reserve(tab) == "600k"
}

test "it takes 200 lines, but not 201" {
  set_time_limit(120s)
  tab = open_empty()
  paste_on_page(tab, "R\t50\t1\n".repeat(201))
  expect tab.has_text(css(".toast"), "A register holds up to 200 risks.") and reserve(tab) == "0k"
  paste_on_page(tab, "R\t50\t1\n".repeat(200))
  expect column_texts(tab, 1).size == 200 and reserve(tab) == "109k"
}
