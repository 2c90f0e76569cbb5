import test_tabs { BrowserTab, css, open_tab, wait }
import ../pages { open_storm, open_with }
import ../register { Register }
import ../sample_rows { risk_of }
import ../screen { area_of }

with test_tabs

test "every total that can happen is listed, with its chance" {
  tab = open_storm()
  tab.click("Every total")
  expect tab.texts(css(".totals td")).chunks(3).map(row => row.join(" ")) == [
    "0k 60.0000% 60.0000%",
    "20k 7.5000% 67.5000%",
    "40k 20.0000% 87.5000%",
    "Reserve 60k 2.5000% 90.0000%",
    "120k 7.5000% 97.5000%",
    "160k 2.5000% 100%",
  ]
}

test "the list can start from any total" {
  tab = open_storm()
  tab.click("Every total")
  tab.type("Start from a total", "120")
  expect tab.texts(css(".totals td:first-child")) == ["120k", "160k"]
  tab.type("Start from a total", "161")
  expect tab.is_visible("No total is that large.")
}

test "the example's 346 totals come in pages" {
  tab = open_tab("/")
  tab.click("Every total")
  tab.click(css(".totals nav button", text: "4"))
  totals = tab.texts(css(".totals td:first-child"))
  expect totals.size == 46 and totals.last() == "1,173k"
}

fn expect_pager_on_one_line(tab: BrowserTab) {
  panel = area_of(tab, css(".totals"))
  buttons = tab.bounding_boxes(css(".totals nav button")).filter(it => it.width > 0.0)
  expect buttons.size >= 5
  for button in buttons {
    expect button.y == buttons[0].y
    expect panel.left <= button.x and button.x + button.width <= panel.right
  }
}

test "the pager stays on one line on a phone, however many pages there are" {
  set_time_limit(120s)

  // These costs make every total up to 524,287k, which fill 5,243 pages.
  doubling = Register { risks: List.filled_by(19, at => risk_of(at, 50, 2.pow(at))) }
  tab = if each(false, true) { open_with(doubling) } else { open_tab("/") }
  wait(1s)
  tab.click("Every total")
  for step in ["Page 2", "Next page", "Next page", css(".totals nav button:nth-last-of-type(2)")] {
    tab.click(step)
    for width in [430, 390, 320] {
      tab.resize(width, 800)
      expect_pager_on_one_line(tab)
    }
  }

  for _ in 0..3 {
    tab.click("Previous page")
    expect_pager_on_one_line(tab)
  }
}
