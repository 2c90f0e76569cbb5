import ./example { example }
import ./pages { storm_register }

test "a register whose rows only have other ids is listed once" {
  storm = storm_register()
  renumbered = Register { ..storm, risks: storm.risks.map(it => Risk { ..it, id: it.id + 7 }) }
  expect with_replaced([storm], renumbered, none) == [renumbered]
}

test "any difference that can be seen makes another register" {
  var other = storm_register()
  match each(0..7) {
    0 => other.risks[2].name = "leak"
    1 => other.risks[2].cost = 21
    2 => other.risks[0].precaution.is_taken = true
    3 => other.cause_chances["Storm"] = 201
    4 => other.risks.swap(0, 1)
    5 => other.risks[0].precaution.is_decided = true
    else => other.risks.push(Risk { id: 4 })
  }

  expect with_replaced([storm_register()], other, none) == [other, storm_register()]
}

test "marks alone don't make the example worth keeping" {
  var marked = example()
  marked.risks[0].precaution.is_decided = true
  marked.risks[1] = marked.risks[1].taking(true).marked(true)
  expect not needs_keeping(marked)
  marked.cause_chances["Wet winter"] = 301
  expect needs_keeping(marked)
}
