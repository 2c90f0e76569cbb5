import ./averages { average_loss }
import ./estimate { whole }
import ./odds { Chance }
import ./risk { Precaution }
import ./sample_rows { risk_of }
import ./slow_model { Drawn, SmallCost }
import ./slow_register { DrawnRegister, as_it_stands, with_and_without }

fn storm(price: Int?) -> Register {
  precaution = Precaution { price, chance_after: 200, cost_after: 50 }
  var register = Register { risks: [risk_of(1, 60, 100, cause: "Storm", precaution: precaution)] }
  register.cause_chances["Storm"] = 500
  register
}

fn verdict_at(price: Int?) -> Verdict? { verdict_on(storm(price), storm(price).risks[0]) }

fn register_of(drawn: Drawn) -> Register {
  var register = Register {}
  register.cause_chances["Storm"] = drawn.first
  for id, it in drawn.threats {
    register.risks.push(
      risk_of(id, it.tenths * 10, it.cost, cause: if it.is_of_first { "Storm" } else { "" })
    )
  }

  register
}

test "a saving allows for the chance of the cause" {
  // The average falls from 50% × 60% × 100 = 30 to 50% × 20% × 50 = 5.
  expect verdict_at(24) == :pays
  expect verdict_at(25) == :breaks_even
  expect verdict_at(26) == :loses
  expect verdict_at(none) is none
}

test "only precautions that are taken are paid for" {
  expect total_price(storm(24)) == 0
  expect total_price(toggled(storm(24), 1)) == 24
  expect total_price(with_every_one_dropped(toggled(storm(24), 1))) == 0
  expect total_price(with_undecided_ones_taken_if_they_pay(storm(24))) == 24
  expect total_price(with_undecided_ones_taken_if_they_pay(toggled(storm(25), 1))) == 0
}

test "the average loss is the mean of all the totals" (drawn: Drawn) {
  register = register_of(drawn)
  losses = register.losses()
  mean = losses.possible_totals().sum(total => total * losses.spread().chance_between(total, total))
  expect mean == average_loss(register) * (whole / average_unit)
}

test "a precaution never raises the reserve" (
  drawn: Drawn,
  chance: Chance,
  cost: SmallCost,
  confidence: Chance,
) {
  var register = register_of(drawn)
  before = register.risks[0].threat()
  register.risks[0].precaution = Precaution {
    chance_after: min(chance, before.chance),
    cost_after: min(cost, before.cost),
  }

  expect toggled(register, 0).reserve(confidence) <= register.reserve(confidence)
}

test "savings and verdicts agree with a visit to every outcome" (drawn: DrawnRegister) {
  register = drawn.register()
  advised = with_undecided_ones_taken_if_they_pay(register)
  expect average_loss(register) == as_it_stands(register).average()
  for at, risk in register.risks {
    (with_it, without_it) = with_and_without(register, at)
    saving = without_it.average() - with_it.average()
    if appraise(register, risk) is some(appraisal) { expect appraisal.saving == saving }
    pays = risk.precaution.price is some(price) and saving > price * 1_000_000
    expect advised.risks[at].precaution.is_taken
      == if risk.precaution.is_decided { risk.precaution.is_taken } else { pays }
  }
}

test "a precaution that's decided is dropped only for the comparison with none" {
  decided = with_mark_toggled(toggled(storm(26), 1), 1)
  expect with_undecided_ones_taken_if_they_pay(decided) == decided
  expect with_undecided_ones_dropped(decided) == decided
  expect total_price(with_undecided_ones_dropped(with_mark_toggled(decided, 1))) == 0
  expect total_price(with_every_one_dropped(decided)) == 0
}
