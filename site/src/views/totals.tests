import test_tabs { css, open_tab }
import ../pages { open_storm }

with test_tabs

test "every total that can happen is listed, with its chance" {
  tab = open_storm()
  tab.click("Every total")
  expect tab.texts(css(".totals td")).chunks(3).map(row => row.join(" ")) == [
    "0k 60.0000% 60.0000%",
    "20k 7.5000% 67.5000%",
    "40k 20.0000% 87.5000%",
    "Reserve 60k 2.5000% 90.0000%",
    "120k 7.5000% 97.5000%",
    "160k 2.5000% 100%",
  ]
}

test "the list can start from any total" {
  tab = open_storm()
  tab.click("Every total")
  tab.type("Start from a total", "120")
  expect tab.texts(css(".totals td:first-child")) == ["120k", "160k"]
  tab.type("Start from a total", "161")
  expect tab.is_visible("No total is that large.")
}

test "the example's 346 totals come in pages" {
  tab = open_tab("/")
  tab.click("Every total")
  tab.click(css(".totals nav button", text: "4"))
  totals = tab.texts(css(".totals td:first-child"))
  expect totals.size == 46 and totals.last() == "1,173k"
}
