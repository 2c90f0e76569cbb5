// Shows that lowering chances and costs can only add to the ways of staying within an amount. A
// threat that changes may be sorted elsewhere, so this begins by showing that order doesn't matter.
part of safer

import ../odds { certain, rolls, ways_within }

proof fn any_threat_can_go_first(groups: [Group], loose: [Threat], at: Int, amount: Int) {
  require 0 <= at < loose.size
  decreases loose.size
  claim ways_within(groups, loose, amount)
    == loose[at].chance * ways_within(groups, loose.without(at), amount - loose[at].cost)
      + (certain - loose[at].chance) * ways_within(groups, loose.without(at), amount)

  end = loose.size - 1
  if at < end {
    any_threat_can_go_first(groups, loose[..end], at, amount)
    any_threat_can_go_first(groups, loose[..end], at, amount - loose[end].cost)
    prove loose.without(at).last() == loose[end]
  }
}

proof fn order_is_ignored(groups: [Group], these: [Threat], those: [Threat], amount: Int) {
  require is_permutation(these, those)
  decreases these.size
  claim ways_within(groups, these, amount) == ways_within(groups, those, amount)

  if these.last() is some(threat) and those.find(threat) is some(at) {
    rest = these[..these.size - 1]
    any_threat_can_go_first(groups, those, at, amount)
    order_is_ignored(groups, rest, those.without(at), amount)
    order_is_ignored(groups, rest, those.without(at), amount - threat.cost)
  }
}

proof fn more_covers_more(groups: [Group], loose: [Threat], less: Int, more: Int) {
  require less <= more
  decreases (groups.size, loose.size)
  claim ways_within(groups, loose, less) <= ways_within(groups, loose, more)

  if loose.last() is some(threat) {
    rest = loose[..loose.size - 1]
    more_covers_more(groups, rest, less, more)
    more_covers_more(groups, rest, less - threat.cost, more - threat.cost)
  } else if groups.last() is some(group) {
    others = groups[..groups.size - 1]
    more_covers_more(others, [], less, more)
    more_covers_more(others, group.threats, less, more)
  }
}

spec fn are_no_worse(safer: [Threat], riskier: [Threat]) -> Bool {
  safer.size == riskier.size and every at in 0..safer.size { is_no_worse(safer[at], riskier[at]) }
}

spec fn caused_by(threats: [Threat], cause: Str) -> [Threat] {
  threats.filter(it => it.cause == cause)
}

proof fn each_cause_is_no_worse(safer: [Threat], riskier: [Threat], cause: Str) {
  require are_no_worse(safer, riskier)
  claim are_no_worse(caused_by(safer, cause), caused_by(riskier, cause))

  if safer.size > 0 {
    each_cause_is_no_worse(safer[..safer.size - 1], riskier[..riskier.size - 1], cause)
  }
}

spec fn are_as_safe(safer: [Group], riskier: [Group], most: Int) -> Bool {
  every amount in 0..=most {
    ways_within(safer, [], amount) >= ways_within(riskier, [], amount)
  }
}

proof fn safer_threats_add_ways(
  safer: [Group],
  riskier: [Group],
  milder: [Threat],
  worse: [Threat],
  amount: Int,
) {
  require are_as_safe(safer, riskier, amount), are_no_worse(milder, worse)
  decreases milder.size
  claim ways_within(safer, milder, amount) >= ways_within(riskier, worse, amount)

  if milder.size > 0 {
    end = milder.size - 1
    left = amount - milder[end].cost
    safer_threats_add_ways(safer, riskier, milder[..end], worse[..end], amount)
    safer_threats_add_ways(safer, riskier, milder[..end], worse[..end], left)
    more_covers_more(riskier, worse[..end], amount - worse[end].cost, left)
    more_covers_more(riskier, worse[..end], left, amount)
  }
}

// Whether each group has just those of `threats` that name its cause, in any order.
spec fn are_drawn_from(groups: [Group], threats: [Threat]) -> Bool {
  every group in groups {
    is_permutation(group.threats, caused_by(threats, group.cause))
  }
}

spec fn have_same_causes(these: [Group], those: [Group]) -> Bool {
  these.size == those.size and every at in 0..these.size {
    these[at].cause == those[at].cause and these[at].chance == those[at].chance
  }
}

proof fn safer_groups_add_ways(
  safer: [Group],
  riskier: [Group],
  milder: [Threat],
  worse: [Threat],
  most: Int,
) {
  require have_same_causes(safer, riskier), are_no_worse(milder, worse)
  require are_drawn_from(safer, milder), are_drawn_from(riskier, worse)
  decreases safer.size
  claim rolls(safer, []) == rolls(riskier, [])
  claim are_as_safe(safer, riskier, most)

  if safer.size > 0 {
    end = safer.size - 1
    cause = safer[end].cause
    safer_groups_add_ways(safer[..end], riskier[..end], milder, worse, most)
    each_cause_is_no_worse(milder, worse, cause)
    permutation_size(safer[end].threats, caused_by(milder, cause))
    permutation_size(riskier[end].threats, caused_by(worse, cause))
    prove every amount in 0..=most {
      ways_within(safer, [], amount) >= ways_within(riskier, [], amount)
    } by {
      // In the order of the rows, the two groups' threats pair up.
      order_is_ignored(safer[..end], safer[end].threats, caused_by(milder, cause), amount)
      order_is_ignored(riskier[..end], riskier[end].threats, caused_by(worse, cause), amount)
      safer_threats_add_ways(
        safer[..end],
        riskier[..end],
        caused_by(milder, cause),
        caused_by(worse, cause),
        amount,
      )
    }
  }
}

proof fn causes_line_up(safer: Register, riskier: Register, these: [Group], those: [Group]) {
  require is_as_safe(safer, riskier), safer.is_grouped_as(these), riskier.is_grouped_as(those)
  claim have_same_causes(these, those)

  prove every group in these {
    any other in those { other.cause == group.cause }
  }

  prove every group in those {
    any other in these { other.cause == group.cause }
  }

  same_members_sorted(these.map(it => it.cause), those.map(it => it.cause), (a, b) => a < b)
}

proof fn enough_stays_enough(
  safer: Register,
  riskier: Register,
  these: [Group],
  those: [Group],
  amount: Size,
  confidence: Chance,
) {
  require is_as_safe(safer, riskier), safer.is_grouped_as(these), riskier.is_grouped_as(those)
  claim if is_enough(those, amount, confidence) { is_enough(these, amount, confidence) }

  causes_line_up(safer, riskier, these, those)
  safer_groups_add_ways(
    these,
    those,
    safer.risks.map(it => it.threat()),
    riskier.risks.map(it => it.threat()),
    amount,
  )
}
