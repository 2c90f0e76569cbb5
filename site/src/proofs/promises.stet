// Shows that less than a cause's sure cost can be lost only if that cause doesn't happen, and that
// threats which are sure to follow it strike all together.
part of promises

import big { power }
import ../odds { all_ways, is_enough, rolls, ways_within }

proof fn a_sure_cost_is_always_lost(groups: [Group], loose: [Threat], amount: Int) {
  require amount < sure_cost(loose)
  decreases loose.size
  claim ways_within(groups, loose, amount) == 0

  if loose.last() is some(threat) {
    rest = loose[..loose.size - 1]
    a_sure_cost_is_always_lost(groups, rest, amount - threat.cost)
    if threat.chance < certain { a_sure_cost_is_always_lost(groups, rest, amount) }
  }
}

proof fn less_needs_the_cause_to_miss(groups: [Group], loose: [Threat], at: Int, amount: Int) {
  require 0 <= at < groups.size, amount < sure_cost(groups[at].threats)
  decreases (groups.size, loose.size)
  claim certain * ways_within(groups, loose, amount)
    <= (certain - groups[at].chance) * all_ways(groups, loose)

  if loose.last() is some(threat) {
    rest = loose[..loose.size - 1]
    less_needs_the_cause_to_miss(groups, rest, at, amount)
    less_needs_the_cause_to_miss(groups, rest, at, amount - threat.cost)
  } else if groups.last() is some(group) {
    others = groups[..groups.size - 1]
    big.exponents_add(certain, group.threats.size, rolls(others, []))
    prove all_ways(groups, []) == certain * all_ways(others, group.threats)
    if at == others.size {
      a_sure_cost_is_always_lost(others, group.threats, amount)
      odds.only_the_worst_case_is_sure(others, [], amount)
    } else {
      less_needs_the_cause_to_miss(others, [], at, amount)
      less_needs_the_cause_to_miss(others, group.threats, at, amount)
      idle = power(certain, group.threats.size)
      missing = certain - groups[at].chance
      bounded_either_way(
        group.chance,
        ways_within(others, group.threats, amount),
        idle * ways_within(others, [], amount),
        missing * all_ways(others, group.threats),
      )
    }
  }
}

proof fn bounded_either_way(chance: Chance, if_so: Int, if_not: Int, bound: Int) {
  require certain * if_so <= bound, certain * if_not <= bound
  claim chance * if_so + (certain - chance) * if_not <= bound
}

proof fn its_group_is_covered(
  register: Register,
  groups: [Group],
  cause: Text,
  confidence: Chance,
  amount: Size,
) {
  require register.is_grouped_as(groups), is_enough(groups, amount, confidence)
  require register.chance_of(cause) > certain - confidence

  spec followers = register.risks.map(it => it.threat()).filter(it => it.cause == cause)
  claim amount >= sure_cost(followers)

  if groups.find_where(it => it.cause == cause) is some(at) {
    permutation_sum(groups[at].threats, followers, it => if it.chance == certain {
      it.cost
    } else {
      0
    })

    if amount < sure_cost(followers) { less_needs_the_cause_to_miss(groups, [], at, amount) }
  }
}

proof fn all_or_nothing(group: Group, amount: Int, confidence: Chance) {
  require amount >= 0, every threat in group.threats { threat.chance == certain }
  claim is_enough([group], amount, confidence)
    == (confidence <= certain - group.chance or amount >= group.threats.sum(it => it.cost))

  sure_threats_all_strike(group.threats, amount)
  prove ways_within([group], [], amount)
    == group.chance * ways_within([], group.threats, amount)
      + (certain - group.chance) * power(certain, group.threats.size)
}

proof fn sure_threats_all_strike(threats: [Threat], amount: Int) {
  require every threat in threats { threat.chance == certain }
  claim ways_within([], threats, amount)
    == if amount >= threats.sum(it => it.cost) { power(certain, threats.size) } else { 0 }

  if threats.last() is some(last) {
    sure_threats_all_strike(threats[..threats.size - 1], amount - last.cost)
  }
}
