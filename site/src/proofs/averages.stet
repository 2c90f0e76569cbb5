// Shows that the rows' parts add up to the mean. It goes by what would be left over from a budget
// that covers everything, since that follows each roll just as `ways_within` does.
part of averages

import big { power }
import ../odds { rolls }

// What's left of `budget`, added up over all the ways.
spec fn left_over(groups: [Group], loose: [Threat], budget: Int) -> Int {
  decreases budget

  if budget <= 0 { return 0 }
  left_over(groups, loose, budget - 1) + ways_within(groups, loose, budget - 1)
}

proof fn what_is_not_left_is_lost(groups: [Group], budget: Int) {
  require budget >= 0
  decreases budget
  claim sum_of_totals(groups, budget)
    == budget * ways_within(groups, [], budget) - left_over(groups, [], budget)

  if budget > 0 { what_is_not_left_is_lost(groups, budget - 1) }
}

proof fn left_after_threat(groups: [Group], loose: [Threat], budget: Int) {
  require loose.size > 0
  decreases budget

  spec rest = loose[..loose.size - 1]
  spec threat = loose[loose.size - 1]
  claim left_over(groups, loose, budget)
    == threat.chance * left_over(groups, rest, budget - threat.cost)
      + (certain - threat.chance) * left_over(groups, rest, budget)

  if budget > 0 { left_after_threat(groups, loose, budget - 1) }
}

proof fn left_after_cause(groups: [Group], budget: Int) {
  require groups.size > 0
  decreases budget

  spec others = groups[..groups.size - 1]
  spec group = groups[groups.size - 1]
  claim left_over(groups, [], budget)
    == group.chance * left_over(others, group.threats, budget) + (certain - group.chance) * (
      power(certain, group.threats.size) * left_over(others, [], budget)
    )

  if budget > 0 { left_after_cause(groups, budget - 1) }
}

spec fn weight(threats: [Threat]) -> Int { threats.sum(it => it.chance * it.cost) }

spec fn mean(groups: [Group], loose: [Threat]) -> Int {
  groups.sum(group => group.chance * weight(group.threats)) + certain * weight(loose)
}

proof fn all_but_the_mean_is_left(groups: [Group], loose: [Threat], budget: Int) {
  require budget >= costs_after_precautions(groups) + loose.sum(it => it.cost)
  decreases (groups.size, loose.size)
  claim average_unit * left_over(groups, loose, budget)
    == all_ways(groups, loose) * (average_unit * budget - mean(groups, loose))

  if loose.last() is some(threat) {
    rest = loose[..loose.size - 1]
    all_but_the_mean_is_left(groups, rest, budget)
    all_but_the_mean_is_left(groups, rest, budget - threat.cost)
    left_after_threat(groups, loose, budget)
    prove all_ways(groups, loose) == certain * all_ways(groups, rest)
  } else if groups.last() is some(group) {
    others = groups[..groups.size - 1]
    all_but_the_mean_is_left(others, [], budget)
    all_but_the_mean_is_left(others, group.threats, budget)
    left_after_cause(groups, budget)
    big.exponents_add(certain, group.threats.size, rolls(others, []))
    prove all_ways(groups, []) == certain * all_ways(others, group.threats)
    prove all_ways(others, group.threats)
      == power(certain, group.threats.size) * all_ways(others, [])
    prove mean(groups, []) == mean(others, []) + group.chance * weight(group.threats)
  } else if budget > 0 {
    with_no_threats_all_is_left(budget)
  }
}

proof fn with_no_threats_all_is_left(budget: Int) {
  require budget >= 0
  claim left_over([], [], budget) == budget
}

spec fn parts_within(register: Register, threats: [Threat], groups: [Group]) -> Int {
  threats.sum(it => if groups.any(group => group.cause == it.cause) {
    part_of_average(register, it)
  } else {
    0
  })
}

proof fn a_cause_adds_its_parts(
  register: Register,
  threats: [Threat],
  others: [Group],
  group: Group,
) {
  require every other in others { other.cause != group.cause }
  decreases threats.size
  claim parts_within(register, threats, others + [group])
    == parts_within(register, threats, others)
      + register.chance_of(group.cause) * weight(threats.filter(it => it.cause == group.cause))

  if threats.size > 0 {
    a_cause_adds_its_parts(register, threats[..threats.size - 1], others, group)
  }
}

proof fn causes_add_their_parts(register: Register, groups: [Group], count: Int) {
  require register.is_grouped_as(groups), 0 <= count <= groups.size
  decreases count

  spec threats = register.risks.map(it => it.threat())
  claim mean(groups[..count], []) == parts_within(register, threats, groups[..count])

  if count > 0 {
    group = groups[count - 1]
    causes_add_their_parts(register, groups, count - 1)
    a_cause_adds_its_parts(register, threats, groups[..count - 1], group)
    permutation_sum(
      group.threats,
      threats.filter(it => it.cause == group.cause),
      it => it.chance * it.cost,
    )
  }
}

proof fn parts_make_the_average(register: Register, groups: [Group]) {
  require register.is_grouped_as(groups)
  claim is_average(register.risks.sum(it => part_of_average(register, it.threat())), groups)

  causes_add_their_parts(register, groups, groups.size)
  prove mean(groups, []) == register.risks.sum(it => part_of_average(register, it.threat()))
  all_but_the_mean_is_left(groups, [], costs_after_precautions(groups))
  what_is_not_left_is_lost(groups, costs_after_precautions(groups))
  odds.only_the_worst_case_is_sure(groups, [], costs_after_precautions(groups))
}
