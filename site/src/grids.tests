// Finds, reads and changes the cells of the two grids.
import test_tabs { BrowserTab, css }

// These are written out apart from the page's own columns, so that a test notices if one moves.
pub table GridColumn | panel: Str | number: Int {
  risk               | "risks"    | 1
  chance             | "risks"    | 2
  cost               | "risks"    | 3
  cause              | "risks"    | 4
  precaution         | "risks"    | 5
  price              | "risks"    | 6
  chance_after       | "risks"    | 7
  cost_after         | "risks"    | 8
  take               | "risks"    | 9
  decided            | "risks"    | 10
  cut                | "risks"    | 11
  verdict            | "risks"    | 12
  remove             | "risks"    | 13
  cause_name         | "causes"   | 1
  cause_chance       | "causes"   | 2
  cause_average      | "causes"   | 3
  cause_risks        | "causes"   | 4
}

// For a test that goes through the columns in turn. They count from 1.
pub fn column_at(number: Int, panel: Str = "risks") -> GridColumn {
  GridColumn.all.first_where(it => it.panel == panel and it.number == number)
    else panic("the grid has this column")
}

// Rows count from 1. ARIA counts the header as a row too.
pub fn cell(row: Int, column: GridColumn) -> Text {
  css(".{column.panel} tr[aria-rowindex='{row + 1}'] > :nth-child({column.number})")
}

pub fn sort_button(column: GridColumn) -> Text {
  css(".{column.panel} th:nth-child({column.number}) button")
}

pub fn editor() -> Text { css("td input:not([type=checkbox])") }

pub fn column_texts(tab: BrowserTab, column: GridColumn) -> List<Text> {
  texts_in_rows(tab, "[aria-rowindex]", column)
}

// What `column` shows in each row whose precaution is taken.
pub fn taken(tab: BrowserTab, column: GridColumn = :precaution) -> List<Text> {
  texts_in_rows(tab, ":has([role=switch]:checked)", column)
}

pub fn decided(tab: BrowserTab, column: GridColumn = :precaution) -> List<Text> {
  texts_in_rows(tab, ":has(.decided:checked)", column)
}

fn texts_in_rows(tab: BrowserTab, selector: Str, column: GridColumn) -> List<Text> {
  tab.texts(css(".{column.panel} tbody tr{selector} > :nth-child({column.number})"))
}

// The line under a grid, which says what it has just done.
pub fn news(tab: BrowserTab, panel: Str = "risks") -> Text {
  [line] = tab.texts(css(".{panel} .grid-news")) else panic("a grid has one line of news")
  line
}

// Replaces what's in a cell.
pub fn enter(tab: BrowserTab, target: Str, text: Str) {
  tab.double_click(target)
  tab.type(editor(), text)
  tab.press("enter")
}

pub fn paste(tab: BrowserTab, text: Str, panel: Str = "risks") {
  tab.paste(css(".{panel} [role=grid]"), text)
}
