// What it means for a precaution to pay for itself, proved for every register.
import ./averages { average_loss, average_unit, part_of_average }
import ./precautions {
  appraise, keeps_what_is_decided, price_paid, toggled, total_price, verdict,
  with_undecided_ones_taken_if_they_pay,
}
import ./register { Register }
import ./risk { Risk }

// `other` is the register with this row toggled, so one of the two has the precaution.
pub proof fn a_saving_is_the_fall_in_the_average(register: Register, at: Size, other: Register) {
  require at < register.risks.size, identical(other, toggled(register, register.risks[at].id))

  spec risk = register.risks[at]
  spec change = average_loss(other) - average_loss(register)
  spec fall = if risk.precaution.is_taken { change } else { -change }
  claim if appraise(register, risk) is some(appraisal) and risk.precaution.price is some(price) {
    appraisal.saving == fall
      and (verdict(appraisal.gain) == :pays) == (fall > price * average_unit)
      and (verdict(appraisal.gain) == :loses) == (fall < price * average_unit)
  }

  prove other.risks == register.risks.with_item_at(at, risk.taking(not risk.precaution.is_taken))
  sum_same(
    other.risks,
    it => part_of_average(other, it.threat()),
    it => part_of_average(register, it.threat()),
  )
  sum_with(register.risks, at, other.risks[at], it => part_of_average(register, it.threat()))
}

// What the project can expect to pay, for its losses and its precautions together.
spec fn outlay(register: Register) -> Int {
  average_loss(register) + total_price(register) * average_unit
}

// A precaution that has no price yet can't be weighed up, and so isn't among the choices. Nor is
// one that's decided.
pub proof fn no_choice_is_cheaper_than_those_that_pay(
  register: Register,
  advised: Register,
  other: Register,
) {
  require identical(advised, with_undecided_ones_taken_if_they_pay(register)),
    keeps_what_is_decided(other, register)
  require every risk in other.risks {
    risk.precaution.is_decided or risk.precaution.price is not none or not risk.precaution.is_taken
  }

  claim outlay(advised) <= outlay(other)

  prove every at in 0..register.risks.size {
    row_outlay(advised, advised.risks[at]) <= row_outlay(other, other.risks[at])
  }

  rows_add_up(advised, other, register.risks.size)
}

spec fn row_outlay(register: Register, risk: Risk) -> Int {
  part_of_average(register, risk.threat()) + price_paid(risk) * average_unit
}

spec fn outlay_of_first(register: Register, count: Int) -> Int {
  require 0 <= count <= register.risks.size

  risks = register.risks[..count]
  risks.sum(it => part_of_average(register, it.threat())) + risks.sum(price_paid) * average_unit
}

proof fn rows_add_up(one: Register, other: Register, count: Int) {
  require 0 <= count <= one.risks.size, one.risks.size == other.risks.size
  require every at in 0..count {
    row_outlay(one, one.risks[at]) <= row_outlay(other, other.risks[at])
  }

  decreases count
  claim outlay_of_first(one, count) <= outlay_of_first(other, count)

  if count > 0 { rows_add_up(one, other, count - 1) }
}
