// What a spreadsheet gets when cells are copied from the grids.
import test_tabs { BrowserTab, open_tab }
import extra/data_table/clipboard_text
import ../grids { cell, column_at, column_texts }
import ../pages { open_storm }

with test_tabs

fn copy_cells(tab: BrowserTab) -> List<List<Text>> {
  tab.press("ctrl+c")
  clipboard_text.read(tab.copied() else panic("something was copied"))
}

test "an average is copied in thousands, as the costs are" {
  (target, thousands) = each((cell(1, :verdict), 4.0), (cell(1, :cause_average), 14.0))
  tab = open_storm()
  tab.click(target)
  expect copy_cells(tab)[0][0].to_float() == thousands
}

// The figure in a cell such as "1,200k", "2.5%" or "No, 4k short".
fn figure_in(shown: Str) -> F64? {
  if shown is "none" | "Breaks even" { return 0.0 }
  digits = shown.bytes.filter(it => it.is_digit() or it == '.').utf8_lossy()
  (try digits.to_float()) * if shown.ends_with("short") { -1.0 } else { 1.0 }
}

test "every figure in either grid is copied as the number that's shown" {
  panel = each("risks", "causes")
  tab = open_tab("/")
  tab.click(cell(1, column_at(1, panel)))
  tab.press("ctrl+shift+end")
  rows = copy_cells(tab)
  expect (rows.size, rows[0].size) == if panel == "risks" { (9, 12) } else { (2, 4) }

  for at in 0..rows[0].size {
    column = column_at(at + 1, panel)

    // This cell holds a cause's name, though it shows that cause's chance too.
    if column == :cause { continue }
    for row, shown in column_texts(tab, column) {
      figure = figure_in(shown) else continue
      copied = rows[row][at].to_float() else panic("a figure is copied as a number")

      // The screen rounds to one decimal place.
      expect (copied * 10.0).round() == (figure * 10.0).round()
    }
  }
}
