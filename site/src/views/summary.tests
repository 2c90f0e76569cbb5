import test_tabs { css }
import ../pages { open_storm, open_with, reserve }
import ../register { Register }

with test_tabs

test "the summary has the reserve, the average and the worst case" {
  tab = open_storm()
  expect tab.is_visible("Reserve for 90% confidence") and reserve(tab) == "60k"
  expect tab.is_visible("With no precautions taken.")
  expect tab.texts(css(".summary dd")) == ["0k", "60k", "24k", "160k"]
}

test "the confidence can be picked, slid or typed, and is remembered" {
  tab = open_storm()
  tab.click("80%")
  expect reserve(tab) == "40k"
  tab.type("Confidence", "975")
  expect reserve(tab) == "120k" and tab.value("Confidence in percent") == "97.5"
  tab.type("Confidence in percent", "97.6")
  tab.press("enter")
  tab.reload()
  expect tab.is_visible("Reserve for 97.6% confidence") and reserve(tab) == "160k"
}

test "a confidence that isn't a percentage is turned down" {
  tab = open_storm()
  tab.type("Confidence in percent", "110")
  tab.press("enter")
  expect tab.is_visible("Enter a percentage from 0 to 100, such as 97.5.")
  expect reserve(tab) == "60k" and tab.value("Confidence in percent") == "90"
}

test "an empty register needs no reserve" {
  tab = open_with(Register {})
  expect reserve(tab) == "0k" and tab.texts(css(".summary dd")) == ["0k", "0k", "0k", "0k"]
  expect tab.is_visible("The range of losses appears here once a risk has a chance and a cost.")
}
