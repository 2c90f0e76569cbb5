import test_tabs { css, open_tab }
import ./grids { cell, column_texts, enter }
import ./pages { import_text, reserve, summary }

with test_tabs

test "a first visit shows the example" {
  // This was worked out separately, in exact fractions.
  expect reserve(open_tab("/")) == "378k"
}

test "README.md's register can be imported as it's shown, and gives the figures that it states" {
  tab = open_tab("/")
  import_text(tab, """
    Risk,Chance,Cost,Shared cause,Cause chance,Precaution,Price,Cost after
    Flood,50,100,Storm,20,Pumps,5,10
    Leak,100,20,Storm,20,,,
    Theft,25,40,,,,,
    """)
  expect tab.count(css(".toast")) == 1 and tab.count(css(".alert")) == 0
  expect summary(tab) == ["60k", "0k", "60k", "24k", "160k"]
  tab.click(cell(1, :risk))
  tab.press("space")
  expect summary(tab) == ["40k", "5k", "45k", "15k", "70k"]
  expect column_texts(tab, :verdict) == ["Yes, by 4k", "", ""]
}

test "the example says what it is, until it's replaced" {
  tab = open_tab("/")
  tab.click("Take the precaution against Fire on site")
  tab.click("Start your own")
  expect reserve(tab) == "0k" and not tab.is_visible("Start your own")
}

test "a saved register that can't be read is reported" {
  tab = open_tab("/")
  tab.store(
    :local,
    "register",
    each("\{", `{"risks":[{"id":1},{"id":1}]}`, `{"risks":[{"id":1,"chance":1001}]}`),
  )
  expect tab.has_text(css(".alert"), "couldn't be read") and reserve(tab) == "378k"
}

test "a saved register that spells a cause in two ways opens with one cause" {
  tab = open_tab("/")
  flood = `{"id":1,"name":"Flood","chance":1000,"cost":30,"cause":"Storm"}`
  leak = `{"id":2,"name":"Leak","chance":1000,"cost":50,"cause":"storm"}`
  chances = `{"Storm":150,"storm":150}`
  tab.store(:local, "register", "\{\"risks\":[{flood},{leak}],\"cause_chances\":{chances}}")

  // As two causes, both would strike only 2.25% of the time, and 50k would seem to be enough.
  expect reserve(tab) == "80k"
  expect tab.texts(css(".causes td")) == ["Storm", "15%", "12k", "Flood, Leak"]
}

test "work goes on when the browser's storage is full" {
  tab = open_tab("/")
  tab.set_storage_full(true)
  tab.click("Take the precaution against Basement floods")
  tab.click("Take the precaution against Asbestos is found")
  expect reserve(tab) == "410k"
}

test "the page fits a phone, and the whole grid fits a laptop" {
  tab = open_tab("/")
  tab.resize(360, 740)
  for chart in ["Confidence curve", "Every total", "Range of losses"] {
    tab.click(chart)
    expect not tab.overflows_horizontally(css("html"))
  }

  tab.resize(1280, 720)
  expect not tab.overflows_horizontally(css(".risks .sheet"))

  // The columns of money are wider from 1,000k on.
  enter(tab, cell(1, :cost), "9000")
  tab.resize(1366, 768)
  expect not tab.overflows_horizontally(css(".risks .sheet"))
}

test "random use never breaks the page" {
  set_time_limit(120s)
  open_tab("/").run_random_steps(120)
}
