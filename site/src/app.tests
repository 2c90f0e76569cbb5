import test_tabs { open_tab }
import ./pages { reserve }

with test_tabs

test "a first visit shows the example" {
  // This was worked out separately, in exact fractions.
  expect reserve(open_tab("/")) == "378k"
}
