import test_tabs { css, open_tab }
import ../grids {
  GridColumn, cell, column_at, column_texts, editor, enter, news, paste, sort_button,
}
import ../pages { average_and_worst, open_storm, open_with, press_all, reserve, storm_register }
import ../register { Register }

with test_tabs

test "the grid shows what's in the register" {
  tab = open_storm()
  expect List.filled_by(8, at => column_texts(tab, column_at(at + 1)).join("|")) == [
    "Flood|Theft|Leak",
    "50%|25%|100%",
    "100k|40k|20k",
    "Storm 20%||Storm 20%",
    "Pumps|Guard|",
    "5k|12k|",
    "|5%|",
    "10k||",
  ]
}

test "a risk is added with the keys alone, and counts once it's whole" {
  tab = open_with(Register {})
  expect tab.is_visible("No risks yet. Add one, and give it a chance and a cost.")
  tab.click("Add risk")
  press_all(tab, "i c e tab 3 0 tab")
  expect tab.is_visible("Left out of the reserve, for want of a chance or a cost: 1 risk.")
  expect reserve(tab) == "0k"
  press_all(tab, "7 5 enter")
  tab.reload()
  expect reserve(tab) == "75k" and column_texts(tab, :risk) == ["ice"]
  expect tab.count(css(".alert")) == 0
}

test "a mistyped figure is explained, and changes nothing" {
  (column, text, advice) = each(
    (GridColumn.chance, "140", "Enter a percentage"),
    (GridColumn.cost, "12.5", "Enter whole thousands"),
    (GridColumn.cost, "1,000,000", "The costs can add up to 1,000,000k"),
  )
  tab = open_storm()
  enter(tab, cell(1, column), text)
  expect tab.has_text(css("body"), advice)
  tab.press("escape")
  expect reserve(tab) == "60k" and column_texts(tab, :cost) == ["100k", "40k", "20k"]
}

test "an effect that would make its risk worse is struck out and ignored" {
  var register = storm_register()
  register.risks[1].precaution.is_taken = true
  tab = open_with(register)
  enter(tab, cell(2, :chance), "0")
  expect tab.texts(css("td s")) == ["5%"] and tab.has_text(css(".alert"), "struck out is ignored")
  expect reserve(tab) == "20k"
}

test "a block can be pasted from a spreadsheet" {
  tab = open_storm()
  tab.click(cell(1, :chance))
  paste(tab, "100%\t1,200\n0%\t5k\n")
  expect column_texts(tab, :cost) == ["1,200k", "5k", "20k"] and reserve(tab) == "1,220k"
}

test "sorting leaves the reserve alone, and an edit still finds its row" {
  tab = open_storm()
  tab.click(sort_button(:cost))
  expect column_texts(tab, :risk) == ["Leak", "Theft", "Flood"] and reserve(tab) == "60k"
  enter(tab, cell(1, :cost), "25")
  expect column_texts(tab, :cost) == ["25k", "40k", "100k"] and reserve(tab) == "65k"
}

test "a risk can be removed" {
  tab = open_storm()
  tab.click("Remove Theft")
  expect column_texts(tab, :risk) == ["Flood", "Leak"] and reserve(tab) == "20k"
}

test "an open edit doesn't erase what another tab did to its row" {
  tab = open_storm()
  tab.double_click(cell(2, :risk))
  tab.type(editor(), "Burglary")
  other = open_tab("/")
  enter(other, cell(2, :cost), "45")
  tab.press_in(editor(), "enter")
  expect column_texts(tab, :risk)[1] == "Burglary" and column_texts(tab, :cost)[1] == "45k"
}

test "Enter presses a row's switch or its Remove button" {
  tab = open_storm()
  tab.click(cell(1, :cost_after))
  press_all(tab, "right enter")
  expect reserve(tab) == "40k"
  press_all(tab, "end enter")
  expect column_texts(tab, :risk) == ["Theft", "Leak"]
}

test "a double click removes just one risk" {
  tab = open_storm()
  tab.double_click("Remove Flood")
  expect column_texts(tab, :risk) == ["Theft", "Leak"]
}

test "a whole row can be typed with Tab, skipping what's optional" {
  tab = open_with(Register {})
  tab.click("Add risk")
  press_all(tab, "a tab 5 0 tab 8 tab tab b tab 1 tab tab 2 tab space")
  expect reserve(tab) == "2k" and column_texts(tab, :verdict) == ["Yes, by 2k"]
  press_all(tab, "end tab")
  expect not tab.is_focused(css(".risks table"))
}

test "adding a risk in the middle of a faulty edit leaves the other rows alone" {
  tab = open_storm()
  enter(tab, cell(1, :chance), "often")
  tab.click("Add risk")
  press_all(tab, "7 enter")
  expect column_texts(tab, :risk) == ["Flood", "Theft", "Leak", "7"] and reserve(tab) == "60k"
}

test "a paste into an open editor stays in that editor" {
  tab = open_storm()
  tab.double_click(cell(3, :precaution))
  tab.paste(editor(), "Tarpaulin")
  expect tab.value(editor()) == "Tarpaulin"
  tab.press("escape")
  expect column_texts(tab, :precaution) == ["Pumps", "Guard", ""]
}

test "the cursor stays with its row when a toggle reorders the cuts" {
  tab = open_tab("/")
  tab.click(css("th button", text: "Reserve cut"))
  tab.click(css("td", text: "Performance bond"))
  tab.press("space")
  expect reserve(tab) == "258k"
  tab.press("space")
  expect reserve(tab) == "378k"
}

test "a risk that's added to a sorted grid is the one that gets the name" {
  tab = open_storm()
  tab.click(sort_button(:cost))
  tab.click("Add risk")
  press_all(tab, "x enter")
  expect column_texts(tab, :risk) == ["Flood", "Theft", "Leak", "x"]
}

test "the verdicts sort by their amounts, from the worst loss up" {
  tab = open_tab("/")
  tab.click(css("th button", text: "Pays for itself?"))
  expect column_texts(tab, :verdict).join("|")
    == "No, 7.5k short|No, 6.1k short|No, 3.8k short|Yes, by 3.6k|Yes, by 8.4k|Yes, by 10.3k|Yes, by 10.8k||"
}

test "Delete clears a block, which one Undo brings back" {
  tab = open_tab("/")
  tab.click(cell(1, :cost))
  press_all(tab, "shift+down delete")
  expect news(tab) == "Changed 2 cells"
  expect tab.is_visible("Left out of the reserve, for want of a chance or a cost: 2 risks.")
  expect reserve(tab) == "353k" and average_and_worst(tab) == ["107.8k", "903k"]
  tab.click("Undo")
  expect reserve(tab) == "378k" and tab.is_disabled("Undo")
}
