// The page's promises, each proved for every register, confidence and rounding. The brief's come
// first, in its order. Their lemmas are in proofs/promises.stet.
import ./losses { is_reserve }
import ./odds { Chance, Group, Threat, certain }
import ./register { Register }
import ./risk { Risk }
import ./rounding { Rounding }
import ./safer
import ./spelling { cause_key }

part proofs/promises

// Rows that are typed or imported in another order get other ids too, so it's enough that their
// threats match.
pub proof fn row_order_is_ignored(a: Register, b: Register, confidence: Chance) {
  require a.cause_chances == b.cause_chances
  require is_permutation(a.risks, b.risks)
    or is_permutation(a.risks.map(it => it.threat()), b.risks.map(it => it.threat()))
  claim if a.reserve(confidence) returns first and b.reserve(confidence) returns second {
    first == second
  } by {
    if is_permutation(a.risks, b.risks) { permutation_map(a.risks, b.risks, it => it.threat()) }
    prove is_permutation(a.risks.map(it => it.threat()), b.risks.map(it => it.threat()))
    prove a.threats() == b.threats()
    prove every cause: Text { a.chance_of(cause) == b.chance_of(cause) }
    prove identical(a.groups(), b.groups())
  }
}

// Rounding looks at the costs before any precautions too, which no threat has.
pub proof fn rounding_ignores_row_order(
  a: Register,
  b: Register,
  confidence: Chance,
  rounding: Rounding,
) {
  require a.cause_chances == b.cause_chances
  require is_permutation(a.risks, b.risks)
    or is_permutation(
      a.risks.map(it => (it.threat(), it.counted_cost())),
      b.risks.map(it => (it.threat(), it.counted_cost())),
    )
  claim if a.rounded_reserve(confidence, rounding) returns first
      and b.rounded_reserve(confidence, rounding) returns second {
    first == second
  } by {
    (these, those) = (
      a.risks.map(it => (it.threat(), it.counted_cost())),
      b.risks.map(it => (it.threat(), it.counted_cost())),
    )

    // They have the same threats, and so the same exact reserve.
    permutation_map(these, those, it => it.0)
    prove these.map(it => it.0) == a.risks.map(it => it.threat())
    row_order_is_ignored(a, b, confidence)
    prove a.reserve(confidence) == b.reserve(confidence)

    // They have the same costs too, so rounding stops at the same sum.
    permutation_sum(these, those, it => it.1)
    prove a.costs_before_precautions() == b.costs_before_precautions()
  }
}

pub proof fn a_cause_has_one_spelling(register: Register, one: Risk, other: Risk) {
  require register.risks.has(one), register.risks.has(other)
  claim if cause_key(one.cause) == cause_key(other.cause) {
    one.threat().cause == other.threat().cause
  }
}

// In any register, if a cause is likelier than what the confidence leaves uncovered, the reserve
// covers all the risks that are sure to follow it at once. As independent risks, they'd seldom all
// strike.
pub proof fn a_likely_cause_is_covered_in_full(
  register: Register,
  cause: Text,
  confidence: Chance,
) {
  require register.chance_of(cause) > certain - confidence

  spec followers = register.risks.map(it => it.threat()).filter(it => it.cause == cause)
  claim if register.reserve(confidence) returns reserve { reserve >= sure_cost(followers) } by {
    its_group_is_covered(
      register,
      register.groups(),
      cause,
      confidence,
      register.reserve(confidence),
    )
  }
}

spec fn sure_cost(threats: [Threat]) -> Int {
  threats.sum(it => if it.chance == certain { it.cost } else { 0 })
}

// Threats that are sure to follow one cause strike all together or not at all, so the reserve is
// all or nothing. If they were independent, part of their cost would often seem to be enough.
pub proof fn a_shared_cause_strikes_as_one(group: Group, confidence: Chance, reserve: Size) {
  require every threat in group.threats { threat.chance == certain }
  require is_reserve(reserve, [group], confidence)
  claim reserve
    == if confidence <= certain - group.chance { 0 } else { group.threats.sum(it => it.cost) }

  // The reserve is the least amount that's enough, so compare it with both ends.
  all_or_nothing(group, 0, confidence)
  all_or_nothing(group, group.threats.sum(it => it.cost), confidence)
}

pub proof fn more_confidence_never_lowers_it(
  register: Register,
  low: Chance,
  high: Chance,
  rounding: Rounding,
) {
  require low <= high
  claim if register.reserve(low) returns first and register.reserve(high) returns second {
    first <= second
  }

  claim if register.rounded_reserve(low, rounding) returns first
      and register.rounded_reserve(high, rounding) returns second {
    first <= second
  }
}

// The sum of all the costs, which are those of the risks that have both a chance and a cost, before
// any precautions. It's written apart from the code's own, so that one slip can't change both.
spec fn costs_with_a_chance(register: Register) -> Int {
  register.risks.sum(risk => if risk.chance is none { 0 } else { risk.cost else 0 })
}

pub proof fn it_never_exceeds_all_the_costs(
  register: Register,
  confidence: Chance,
  rounding: Rounding,
) {
  claim if register.reserve(confidence) returns reserve { reserve <= costs_with_a_chance(register) }

  claim if register.rounded_reserve(confidence, rounding) returns reserve {
    reserve <= costs_with_a_chance(register)
  }
}

// The brief ends there. README.md makes the rest of these promises.

// Only the sum of all the costs can keep it from being a multiple of the step.
pub proof fn rounding_adds_less_than_a_step(
  register: Register,
  confidence: Chance,
  rounding: Rounding,
) {
  claim if register.reserve(confidence) returns exact
      and register.rounded_reserve(confidence, rounding) returns rounded {
    exact <= rounded < exact + rounding.step
      and (rounded % rounding.step == 0 or rounded == costs_with_a_chance(register))
      and if rounding == :exact or exact % rounding.step == 0 { rounded == exact }
  }
}

// Wherever its row is, and whatever its cause, its precaution and its one figure are.
pub proof fn a_left_out_risk_changes_nothing(
  with_it: Register,
  without_it: Register,
  at: Int,
  confidence: Chance,
  rounding: Rounding,
) {
  require safer.lacks_a_left_out_risk(without_it, with_it, at)
  claim if with_it.reserve(confidence) returns first
      and without_it.reserve(confidence) returns second {
    first == second
  }

  claim if with_it.rounded_reserve(confidence, rounding) returns first
      and without_it.rounded_reserve(confidence, rounding) returns second {
    first == second
  }

  safer.it_needs_the_same(with_it, without_it, at, confidence)
  sum_without(with_it.risks, at, it => it.counted_cost())
}

// However many precautions are taken at once, and whatever their figures are.
pub proof fn precautions_never_raise_it(
  before: Register,
  after: Register,
  confidence: Chance,
  rounding: Rounding,
) {
  require after.cause_chances == before.cause_chances, after.risks.size == before.risks.size
  require every at, was in before.risks {
    after.risks[at] == was or after.risks[at] == was.taking(true)
  }

  claim if before.reserve(confidence) returns was and after.reserve(confidence) returns now {
    now <= was
  } by {
    // A precaution never makes its own risk worse.
    prove safer.is_as_safe(after, before)
    safer.it_needs_no_more(
      after,
      before,
      confidence,
      after.reserve(confidence),
      before.reserve(confidence),
    )
  }

  claim if before.rounded_reserve(confidence, rounding) returns was
      and after.rounded_reserve(confidence, rounding) returns now {
    now <= was
  } by {
    prove after.risks.map(it => it.counted_cost()) == before.risks.map(it => it.counted_cost())
    safer.it_asks_for_no_more(
      after,
      before,
      confidence,
      rounding,
      after.rounded_reserve(confidence, rounding),
      before.rounded_reserve(confidence, rounding),
    )
  }
}
