// What a spreadsheet gets when cells are copied from the grids.
import test_tabs { BrowserTab }
import extra/data_table/clipboard_text
import ../pages { cell, open_storm }

with test_tabs

fn copy_cells(tab: BrowserTab) -> List<List<Text>> {
  tab.press("ctrl+c")
  clipboard_text.read(tab.copied() else panic("something was copied"))
}

test "an average is copied in thousands, as the costs are" {
  (target, thousands) = each((cell(1, 11), 4.0), (cell(1, 3, panel: "causes"), 14.0))
  tab = open_storm()
  tab.click(target)
  expect copy_cells(tab)[0][0].to_float() == thousands
}
