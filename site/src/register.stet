// The register, and how its rows become groups for the arithmetic.
import ./losses { Losses }
import ./odds { Chance, Group, Threat, certain, costs_after_precautions }
import ./risk { Risk, max_amount }
import ./rounding { Rounding }
import ./spelling { spells_causes_one_way }

pub const max_risks = 200

pub data Register { risks: List<Risk> = [], cause_chances: Map<Text, Chance> = Map() }
  where risks.size <= max_risks
    and all_typed_costs(risks) <= max_amount
    and has_unique_ids(risks)
    and spells_causes_one_way(risks)

// The whole Cost column, even for risks that are left out. This is what a register's limit is on.
pub fn all_typed_costs(risks: [Risk]) -> Int { risks.sum(it => it.cost else 0) }

pub fn has_unique_ids(risks: [Risk]) -> Bool { Set.of(risks.map(it => it.id)).size == risks.size }

// The page and README.md call this "the sum of all the costs", and rounding stops at it. A risk
// that's left out of the reserve is left out of this too.
pub fn Register.costs_before_precautions(self) -> Int { @risks.sum(it => it.counted_cost()) }

// A cause whose chance hasn't been typed yet counts as certain, which errs toward a larger reserve.
pub fn Register.chance_of(self, cause: Str) -> Chance {
  // A risk that needs no cause is never discounted, even if a chance is saved under no name.
  claim if cause == "" or not @cause_chances.has(cause) { result == certain }
  claim every named, typed in @cause_chances {
    if named == cause and named != "" { result == typed }
  }

  if cause.is_empty() { certain } else { @cause_chances.get(cause) else certain }
}

// Sorting here is what makes every figure the same in any row order, down to its last digit.
pub fn Register.threats(self) -> List<Threat> {
  claim is_permutation(result, @risks.map(it => it.threat()))

  @risks.map(it => it.threat()).sorted()
}

// Whether `groups` has the causes that the rows name, in order, each with the threats of its rows.
pub spec fn Register.is_grouped_as(self, groups: [Group]) -> Bool {
  threats = @risks.map(it => it.threat())
  (every risk in @risks {
    any group in groups { group.cause == risk.cause }
  })
    and (every at in 1..groups.size { groups[at - 1].cause < groups[at].cause })
    and every group in groups {
      (any risk in @risks { risk.cause == group.cause })
        and group.chance == @chance_of(group.cause)
        and is_permutation(group.threats, threats.filter(it => it.cause == group.cause))
    }
}

pub fn Register.groups(self) -> List<Group> {
  claim @is_grouped_as(result)

  // Each cause has exactly one group, and so is rolled once for all the risks that name it.
  claim every threat in @threats() {
    any group in result { group.cause == threat.cause }
  }

  claim every later in 0..result.size {
    every earlier in 0..later { result[earlier].cause != result[later].cause }
  }

  claim every group in result {
    group.chance == @chance_of(group.cause)
      and group.threats == @threats().filter(threat => threat.cause == group.cause)
  }

  claim costs_after_precautions(result) == @threats().sum(threat => threat.cost)

  threats = @threats()
  by_cause = threats.group_by(threat => threat.cause)
  proof sum_by_groups(threats, threat => threat.cause, by_cause, threat => threat.cost)
  prove every cause, found in by_cause {
    is_permutation(found, @risks.map(it => it.threat()).filter(it => it.cause == cause))
  } by {
    permutation_filter(threats, @risks.map(it => it.threat()), it => it.cause == cause)
  }

  proof permutation_has_same_items(threats, @risks.map(it => it.threat()))
  prove every risk in @risks { by_cause.has(risk.cause) }
  prove every cause, found in by_cause { found[0].cause == cause and threats.has(found[0]) }
  prove every cause, _ in by_cause {
    any risk in @risks { risk.cause == cause }
  }

  groups =
    by_cause.map((cause, found) => Group { cause, chance: @chance_of(cause), threats: found })
  groups.sorted_by(group => group.cause)
}

pub fn Register.losses(self) -> Losses {
  claim costs_after_precautions(result.groups) <= @costs_before_precautions()

  Losses(@groups())
}

// Whether `amount` is the exact reserve, said without running the code that groups the rows.
pub spec fn Register.needs(self, amount: Int, confidence: Chance) -> Bool {
  any groups: List<Group> {
    @is_grouped_as(groups) and losses.is_reserve(amount, groups, confidence)
  }
}

pub fn Register.reserve(self, confidence: Chance) -> Size {
  claim @needs(result, confidence)
  claim losses.is_reserve(result, @groups(), confidence)
  claim result <= costs_after_precautions(@groups())

  @losses().reserve(confidence)
}

// Whether `amount` is the reserve to ask for, which is the exact one rounded up.
pub spec fn Register.asks_for(self, amount: Int, confidence: Chance, rounding: Rounding) -> Bool {
  any exact: Size {
    @needs(exact, confidence) and rounding.gives(amount, exact, @costs_before_precautions())
  }
}

pub fn Register.rounded_reserve(self, confidence: Chance, rounding: Rounding) -> Size {
  claim @asks_for(result, confidence, rounding)

  rounding.round_up(@reserve(confidence), @costs_before_precautions())
}
