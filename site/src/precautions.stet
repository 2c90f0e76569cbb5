// What precautions cost, what they save on average, and the ways to take and drop them.
import ./averages { average_of, average_unit, part_of_average }
import ./register { Register }
import ./risk { Risk }

// `saving` is the fall in the average loss, and `gain` is what's left of that after the price.
pub data Appraisal { saving: Int, gain: Int }

pub type Verdict = pays | breaks_even | loses

pub fn verdict(gain: Int) -> Verdict {
  if gain > 0 { :pays } else if gain == 0 { :breaks_even } else { :loses }
}

pub spec fn price_paid(risk: Risk) -> Int {
  if risk.precaution.is_taken { risk.precaution.price else 0 } else { 0 }
}

pub fn total_price(register: Register) -> Int {
  claim result == register.risks.sum(price_paid)

  register.risks.sum(it => if it.precaution.is_taken { it.precaution.price else 0 } else { 0 })
}

spec fn saving_of(register: Register, risk: Risk) -> Int {
  part_of_average(register, risk.taking(false).threat())
    - part_of_average(register, risk.taking(true).threat())
}

pub spec fn pays(register: Register, risk: Risk) -> Bool {
  risk.precaution.price is some(price) and saving_of(register, risk) > price * average_unit
}

// Returns none until the row has all the figures that a verdict needs.
pub fn appraise(register: Register, risk: Risk) -> Appraisal? {
  claim (result is not none) == (risk.is_complete() and risk.precaution.price is not none)
  claim if result is some(appraisal) { appraisal.saving >= 0 }
  claim if result is some(appraisal) and risk.precaution.price is some(price) {
    appraisal.saving == saving_of(register, risk)
      and appraisal.gain == appraisal.saving - price * average_unit
  }

  if not risk.is_complete() { return none }
  price = try risk.precaution.price
  saving = average_of(register, risk.taking(false).threat())
    - average_of(register, risk.taking(true).threat())
  Appraisal { saving, gain: saving - price * average_unit }
}

pub fn verdict_on(register: Register, risk: Risk) -> Verdict? {
  appraise(register, risk).map(appraisal => verdict(appraisal.gain))
}

pub spec fn differ_only_in_what_is_taken(one: Register, other: Register) -> Bool {
  one.cause_chances == other.cause_chances
    and one.risks.size == other.risks.size
    and every at, risk in one.risks { risk == other.risks[at].taking(risk.precaution.is_taken) }
}

// Takes or drops the precautions of the rows that `may_switch` picks, and leaves the rest alone.
pub fn with_taken_set(
  register: Register,
  may_switch: pure fn(Risk) -> Bool,
  is_wanted: pure fn(Risk) -> Bool,
) -> Register {
  risks = register.risks.map(it => if may_switch(it) { it.taking(is_wanted(it)) } else { it })
  Register { ..register, risks }
}

// The register as it would be with one risk's precaution switched the other way.
pub fn toggled(register: Register, id: Size) -> Register {
  claim differ_only_in_what_is_taken(result, register)
  claim result.costs_before_precautions() == register.costs_before_precautions()
  claim every at, was in register.risks {
    (result.risks[at].precaution.is_taken != was.precaution.is_taken) == (was.id == id)
  }

  with_taken_set(register, it => it.id == id, it => not it.precaution.is_taken)
}

// The register with one risk's Decided mark switched the other way.
pub fn with_mark_toggled(register: Register, id: Size) -> Register {
  risks =
    register.risks.map(it => if it.id == id { it.marked(not it.precaution.is_decided) } else { it })
  Register { ..register, risks }
}

// This is only for the figures with no precautions, so it drops even those that are decided.
pub fn with_every_one_dropped(register: Register) -> Register {
  claim differ_only_in_what_is_taken(result, register)
  claim every risk in result.risks { not risk.precaution.is_taken }
  claim result.costs_before_precautions() == register.costs_before_precautions()

  with_taken_set(register, _ => true, _ => false)
}

pub spec fn keeps_what_is_decided(changed: Register, register: Register) -> Bool {
  differ_only_in_what_is_taken(changed, register) and every at, was in register.risks {
    not was.precaution.is_decided or changed.risks[at] == was
  }
}

// The Take none button.
pub fn with_undecided_ones_dropped(register: Register) -> Register {
  claim keeps_what_is_decided(result, register)
  claim every risk in result.risks { risk.precaution.is_decided or not risk.precaution.is_taken }

  with_taken_set(register, it => not it.precaution.is_decided, _ => false)
}

// The Take just those that pay button. One that lacks a figure doesn't pay, and so is dropped.
pub fn with_undecided_ones_taken_if_they_pay(register: Register) -> Register {
  claim keeps_what_is_decided(result, register)
  claim every at, was in register.risks {
    was.precaution.is_decided or result.risks[at].precaution.is_taken == pays(register, was)
  }

  with_taken_set(
    register,
    it => not it.precaution.is_decided,
    it => verdict_on(register, it) == :pays,
  )
}
