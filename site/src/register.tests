import ./risk { Precaution }
import ./sample_rows { risk_of }

fn with_storm(chance: Chance, risks: [Risk]) -> Register {
  var register = Register { risks }
  register.cause_chances["Storm"] = chance
  register
}

test "risks that share a cause strike together" {
  shared =
    with_storm(100, [risk_of(1, 100, 30, cause: "Storm"), risk_of(2, 100, 50, cause: "Storm")])
  expect shared.reserve(900) == 0 and shared.reserve(950) == 80

  // Alone, the same two have the totals 0, 30, 50 and 80, with chances of 81%, 9%, 9% and 1%.
  apart = Register { risks: [risk_of(1, 10, 30), risk_of(2, 10, 50)] }
  expect apart.reserve(900) == 30 and apart.reserve(950) == 50
}

test "a cause with no chance yet counts as certain" {
  expect Register { risks: [risk_of(1, 20, 30, cause: "Flood")] }.reserve(801) == 30
}

test "a precaution counts only once it's taken" {
  risk = risk_of(1, 20, 30, precaution: Precaution { chance_after: 100, cost_after: 12 })
  expect Register { risks: [risk] }.reserve(900) == 30
  expect Register { risks: [risk.taking(true)] }.reserve(900) == 0
  expect Register { risks: [risk.taking(true)] }.reserve(901) == 12
}

test "a half-filled row counts for nothing" {
  precaution = Precaution { chance_after: 100, is_taken: true }
  expect Register { risks: [Risk { id: 1, cost: 30, precaution }] }.reserve(1000) == 0
}

test "a chance that's saved under no name discounts nothing" {
  var register = Register { risks: [risk_of(1, 20, 30)] }
  register.cause_chances[""] = 0
  expect register.reserve(801) == 30
}

test "a figure that's struck out doesn't cancel the one beside it" {
  likelier = Precaution { chance_after: 900, cost_after: 12, is_taken: true }
  expect risk_of(1, 20, 30, precaution: likelier).threat()
    == Threat { cause: "", chance: 200, cost: 12 }
  dearer = Precaution { chance_after: 50, cost_after: 31, is_taken: true }
  expect risk_of(1, 20, 30, precaution: dearer).threat()
    == Threat { cause: "", chance: 50, cost: 30 }
}
