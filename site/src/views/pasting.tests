// Pasting lines from a spreadsheet into the risks' grid.
import random { Rng }
import test_tabs { BrowserTab, css, open_tab, wait }
import ../grids { cell, column_at, column_texts, editor, news, paste, sort_button }
import ../pages {
  average_and_worst, choose_new, open_storm, open_with, press_all, reserve, saved, storm_register,
}
import ../risk { Risk }
import ../saved_register { SavedRegister }

with test_tabs

// Nothing has the focus, as after Start your own.
fn paste_on_page(tab: BrowserTab, text: Str) { tab.paste(css("h1"), text) }

fn open_empty() -> BrowserTab {
  tab = open_tab("/")
  tab.click("Start your own")
  tab
}

const three_lines =
  "Fire on site\t2\t400\t\nPump fails\t50\t100\twet winter\nPermit is late\t20\t60\t\n"

test "lines that run past the last row become new risks, which one Undo takes back" {
  tab = open_tab("/")
  tab.click(cell(9, :risk))
  paste(tab, three_lines)
  expect column_texts(tab, :risk)[8..] == ["Fire on site", "Pump fails", "Permit is late"]
  expect column_texts(tab, :cause_name) == ["Wet winter", "Supplier fails"]
  expect reserve(tab) == "401k" and average_and_worst(tab) == ["164.5k", "1,333k"]
  expect tab.has_text(css(".toast"), "Added 2 risks.")
  tab.click("Undo")
  expect column_texts(tab, :risk).size == 9 and reserve(tab) == "378k" and tab.is_disabled("Undo")
}

test "one bad cell stops the whole paste, and is named" {
  tab = open_tab("/")
  tab.click(cell(9, :risk))
  paste(tab, three_lines.replace("20", "high"))
  expect column_texts(tab, :risk).size == 9 and reserve(tab) == "378k" and tab.is_disabled("Undo")
  expect tab.has_text(css(".toast"), "Nothing was changed. In line 3, Chance: Enter a percentage")
}

test "a bad cell in a paste that fits is named under the grid, and not in a toast" {
  tab = open_tab("/")
  tab.click(cell(1, :chance))
  paste(tab, "10\t200\nhigh\t50")
  expect column_texts(tab, :chance)[..2] == ["60%", "80%"] and reserve(tab) == "378k"
  expect news(tab).starts_with("Nothing was changed. In Roof work slips, Chance:")
  expect tab.count(css(".toast")) == 0
}

test "an empty register takes a paste, and says so" {
  tab = open_empty()
  expect tab.has_text(css(".risks .empty"), "paste rows from a spreadsheet")
  paste_on_page(tab, "A\t50\t100\nB\t50\t200\nC\t50\t300")
  expect column_texts(tab, :risk) == ["A", "B", "C"] and reserve(tab) == "600k"
}

test "it takes 200 lines, but not 201" {
  set_time_limit(120s)
  tab = open_empty()
  paste_on_page(tab, "R\t50\t1\n".repeat(201))
  expect tab.has_text(css(".toast"), "A register holds up to 200 risks.") and reserve(tab) == "0k"
  paste_on_page(tab, "R\t50\t1\n".repeat(200))
  wait(1s)
  expect column_texts(tab, :risk).size == 200 and reserve(tab) == "109k"
}

// For each of a risk's cells, two things that could be in it. Any of them may be blank too.
const samples = [
  ["Ice", "Mud"], ["10", "70"], ["3", "50"], ["STORM", "Strike"],
  ["Salt", "Mats"], ["1", "2"], ["5", "8"], ["0", "2"],
]

// The model of one line, from README.md. Storm is the only cause that has another spelling.
fn lay_over(edit risk: Risk, texts: [Text], left: Size) {
  for at, text in texts {
    (amount, chance) = (text.to_int(), text.to_int().map(it => it * 10))
    match left + at {
      0 => risk.name = text
      1 => risk.chance = chance
      2 => risk.cost = amount
      3 => risk.cause = text.replace("STORM", "Storm")
      4 => risk.precaution.name = text
      5 => risk.precaution.price = amount
      6 => risk.precaution.chance_after = chance
      else => risk.precaution.cost_after = amount
    }
  }

  if risk.precaution.is_blank() { risk.precaution.is_taken = false }
}

fn drawn_line(left: Size, edit rng: Rng) -> List<Text> {
  is_blank = rng.below(5) == 0
  List.filled_by(rng.between(1, 8 - left), at => {
    if is_blank or rng.below(4) == 0 { "" } else { Text(samples[left + at][rng.below(2)]) }
  })
}

test "any paste changes the rows that it lies over and adds the rest, or else changes nothing" {
  set_time_limit(5m)
  (sorts, shown) = each((0, [0, 1, 2]), (1, [2, 1, 0]))
  var before = storm_register(), rng = random.new(sorts)
  before.risks[0].precaution.is_taken = true
  tab = open_with(before)
  for _ in 0..sorts { tab.click(sort_button(:cost)) }

  for trial in 0..24 {
    (top, left) = (rng.below(3), if trial % 2 == 0 { 0 } else { rng.below(7) })
    var lines = List.filled_by(rng.between(2, 5), _ => drawn_line(left, edit rng))
    var expected = copy before.risks
    for at, line in lines {
      if top + at < 3 {
        lay_over(edit expected[shown[top + at]], line, left)
      } else if line.any(it => it != "") {
        var added = Risk { id: expected.size + 1 }
        lay_over(edit added, line, left)
        expected.push(added)
      }
    }

    // A word in a column of chances, or a cost that takes the sum past its limit.
    is_spoiled = trial % 3 == 0 and left == 0 and top < 2
    if is_spoiled {
      lines[rng.below(lines.size)] = ["Ice", if trial % 4 == 0 { "high" } else { "5" }, "999999"]
      lines.push(["Mud", "5", "2"])
    }

    tab.click(cell(top + 1, column_at(left + 1)))
    paste(tab, lines.map(it => "{it.join("\t")}\r\n").join(""))
    if not is_spoiled and expected != before.risks {
      expect saved(tab).risks == expected
      expect saved(tab).cause_chances.get("Storm")
        == if expected.any(it => it.cause == "Storm") { some(200) } else { none }
      tab.press("ctrl+z")
    }

    expect saved(tab) == SavedRegister(before) and tab.is_disabled("Undo")
  }
}

test "the grid never says that cells were changed by a paste that was refused" {
  tab = open_storm()
  tab.click(cell(1, :cost))
  paste(tab, "7")
  expect news(tab) == "Changed 1 cell"
  paste(tab, "999999\n".repeat(each(2, 4)))
  expect tab.has_text(css(".toast"), "The costs can add up to")
  expect news(tab) == "" and column_texts(tab, :cost) == ["7k", "40k", "20k"]

  // It may then say just what it would have said of that one.
  paste(tab, "8\n9")
  expect news(tab) == "Changed 2 cells"
}

test "a paste starts at the corner of the selected block, which one value still fills" {
  (text, costs) = each(("7", "100k 7k 7k"), ("7\n8\n9", "100k 7k 8k 9k"))
  tab = open_storm()
  tab.click(cell(3, :cost))
  tab.press("shift+up")
  paste(tab, text)
  expect column_texts(tab, :cost).join(" ") == costs
}

test "whole rows that were copied come back as new risks, with their precautions not taken" {
  tab = open_storm()
  tab.click(cell(1, :risk))
  press_all(tab, "space shift+down shift+end ctrl+c ctrl+down home")
  copied = tab.copied() else panic("two rows were copied")
  paste(tab, "Leak\n{copied}")
  expect column_texts(tab, :risk) == ["Flood", "Theft", "Leak", "Flood", "Theft"]
  expect saved(tab).risks.map(it => it.precaution.is_taken) == [true, false, false, false, false]
  expect tab.has_text(css(".toast"), "Added 2 risks. 8 cells can't be edited.")
}

test "an open edit, another field, the help and the causes take no new risks" {
  tab = open_storm()
  tab.double_click(cell(3, :risk))
  tab.paste(editor(), "a\nb\nc")
  tab.press("escape")
  tab.click(cell(1, :cause_chance))
  paste(tab, "1\n2", panel: "causes")
  expect tab.has_text(css(".causes .grid-news"), "Nothing was pasted, since it doesn't fit here.")
  paste_on_page(tab, "a\nb\nc\nd")
  expect tab.is_disabled("Undo")

  choose_new(tab, "Empty register")
  tab.paste("Confidence in percent", "95")
  tab.click("Help")
  tab.paste("Close", "a")
  expect saved(tab).risks.is_empty()
}
