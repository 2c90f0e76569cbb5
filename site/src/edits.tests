import ./sample_rows { risk_of }

fn stormy() -> Register {
  risks = [
    risk_of(1, 50, 10),
    risk_of(4, 50, 20, cause: "Storm"),
    risk_of(2, 50, 30, cause: "Strike"),
  ]
  with_cause_chance(Register { risks }, "Storm", 200)
}

test "a new risk gets an id of its own" {
  expect with_new_risk(stormy()).risks.map(it => it.id) == [1, 4, 2, 5]
}

test "a cause typed in another case is the same cause, even in an earlier row" {
  register = with_changed_risks(stormy(), [risk_of(1, 50, 10, cause: "STORM")])
  expect causes(register.risks) == ["Storm", "Strike"]
  expect register.chance_of("Storm") == 200
}

test "a cause goes with its last risk" {
  expect without_risk(stormy(), 4).cause_chances.is_empty()
  expect without_risk(stormy(), 2).chance_of("Storm") == 200
}

test "a renamed cause keeps its chance and its risks" {
  name = each("Gale", "STORM", "Storm")
  register = with_cause_renamed(stormy(), "Storm", name)
  expect register.risks[1].cause == name and register.chance_of(name) == 200
  expect register.cause_chances.size == 1
}

test "a cause can't lose its name or take another's" {
  expect with_cause_renamed(stormy(), "Storm", each("", "strike")) fails Refusal { .. }
}

test "a register can reach its limits, but not pass them" {
  expect all_typed_costs(with_changed_risks(stormy(), [risk_of(1, 50, 999_950)]).risks) == 1_000_000
  expect with_changed_risks(stormy(), [risk_of(1, 50, 999_951)]) fails Refusal { .. }
  full = with_risks(Register {}, List.filled_by(200, id => risk_of(id, 1, 1)))
  expect with_new_risk(full) fails Refusal { .. }
}

type Few = Int where 0 <= it < 3
type Naming = assign(row: Few, cause: Few, way: Few) | rename(row: Few, cause: Few, way: Few)

const spellings = [
  ["Storm", "STORM", "storm"],
  ["Strike", "strike", " Strike"],
  ["Wet May", "wet  may", "WET MAY"],
]

test "however causes are typed and renamed, rows share one just if they're meant to" (
  namings: List<Naming>,
) {
  var register = stormy(), meant = [0, 0, 1]
  register.risks[0].cause = "Storm"
  for naming in namings {
    match naming {
      :assign(row, cause, way) => {
        register = with_changed_risks(register, [
          Risk { ..register.risks[row], cause: spellings[cause][way] },
        ])
        meant[row] = cause
      }
      :rename(row, cause, way) => {
        (from, to, was) = (register.risks[row].cause, spellings[cause][way], meant[row])
        if cause != was and meant.has(cause) {
          expect with_cause_renamed(register, from, to) fails Refusal { .. }
          continue
        }

        register = with_cause_renamed(register, from, to)
        for edit it in meant {
          if it == was { it = cause }
        }
      }
    }

    for row in 0..3 {
      next = (row + 1) % 3
      expect (register.risks[row].cause == register.risks[next].cause)
        == (meant[row] == meant[next])
    }
  }
}
