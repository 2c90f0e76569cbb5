// Shows that a threat with no chance only adds dice that don't matter: its own, and its cause's if
// no other threat names that. They multiply every count of ways alike.
part of safer

import big { power }
import ../odds { all_ways, certain, rolls, ways_within }

spec fn are_scaled(more: [Group], fewer: [Group], factor: Int, most: Int) -> Bool {
  every amount in 0..=most {
    ways_within(more, [], amount) == factor * ways_within(fewer, [], amount)
  }
}

proof fn threats_keep_the_scale(
  more: [Group],
  fewer: [Group],
  factor: Int,
  loose: [Threat],
  amount: Int,
) {
  require are_scaled(more, fewer, factor, amount)
  decreases loose.size
  claim ways_within(more, loose, amount) == factor * ways_within(fewer, loose, amount)

  if loose.last() is some(threat) {
    rest = loose[..loose.size - 1]
    threats_keep_the_scale(more, fewer, factor, rest, amount)
    threats_keep_the_scale(more, fewer, factor, rest, amount - threat.cost)
  }
}

// Whether `these` are `those`, in any order, with or without the idle threat.
spec fn add_at_most(these: [Threat], those: [Threat], idle: Threat) -> Bool {
  idle.chance == 0 and (is_permutation(these, those) or is_permutation(these, those + [idle]))
}

proof fn an_idle_threat_scales(
  groups: [Group],
  these: [Threat],
  those: [Threat],
  idle: Threat,
  amount: Int,
) {
  require add_at_most(these, those, idle)
  claim these.size >= those.size
  claim ways_within(groups, these, amount)
    == power(certain, these.size - those.size) * ways_within(groups, those, amount)

  // Order doesn't matter, so the idle threat can go last, where its die is rolled first.
  if is_permutation(these, those) {
    order_is_ignored(groups, these, those, amount)
  } else {
    order_is_ignored(groups, these, those + [idle], amount)
  }
}

spec fn extra_ways(more: [Group], fewer: [Group]) -> Int {
  power(certain, rolls(more, []) - rolls(fewer, []))
}

spec fn only_add_dice(more: [Group], fewer: [Group], most: Int) -> Bool {
  rolls(more, []) >= rolls(fewer, []) and are_scaled(more, fewer, extra_ways(more, fewer), most)
}

proof fn a_shared_group_adds_dice(more: [Group], fewer: [Group], idle: Threat, most: Int) {
  require more.size > 0, fewer.size > 0

  spec (these, those) = (more[..more.size - 1], fewer[..fewer.size - 1])
  spec (this, that) = (more[more.size - 1], fewer[fewer.size - 1])

  require only_add_dice(these, those, most)
  require this.chance == that.chance, add_at_most(this.threats, that.threats, idle)

  claim only_add_dice(more, fewer, most)

  an_idle_threat_scales(these, this.threats, that.threats, idle, 0)
  added = this.threats.size - that.threats.size
  (earlier, own) = (extra_ways(these, those), power(certain, added))
  big.exponents_add(certain, added, that.threats.size)
  prove every amount in 0..=most {
    ways_within(more, [], amount) == own * earlier * ways_within(fewer, [], amount)
  } by {
    an_idle_threat_scales(these, this.threats, that.threats, idle, amount)
    threats_keep_the_scale(these, those, earlier, that.threats, amount)
    prove ways_within(these, [], amount) == earlier * ways_within(those, [], amount)
  }
}

spec fn are_in_order(groups: [Group]) -> Bool {
  every later in 0..groups.size {
    every earlier in 0..later { groups[earlier].cause < groups[later].cause }
  }
}

// Whether each of the fewer groups has its like among the more, and any other of those is idle.
spec fn pair_up(more: [Group], fewer: [Group], idle: Threat) -> Bool {
  (every that in fewer {
    any this in more {
      this.cause == that.cause
        and this.chance == that.chance
        and add_at_most(this.threats, that.threats, idle)
    }
  })
    and every this in more {
      add_at_most(this.threats, [], idle) or any that in fewer { that.cause == this.cause }
    }
}

proof fn paired_groups_add_dice(more: [Group], fewer: [Group], idle: Threat, most: Int) {
  require are_in_order(more), are_in_order(fewer), pair_up(more, fewer, idle)
  decreases more.size
  claim only_add_dice(more, fewer, most)

  if more.last() is some(this) {
    these = more[..more.size - 1]
    if fewer.last() is some(that) and that.cause == this.cause {
      paired_groups_add_dice(these, fewer[..fewer.size - 1], idle, most)
      a_shared_group_adds_dice(more, fewer, idle, most)
    } else {
      // This group has no like, so it's idle, and loses nothing however its dice fall.
      prove every that in fewer { that.cause < this.cause }
      paired_groups_add_dice(these, fewer, idle, most)
    }
  }
}

proof fn each_cause_adds_at_most(threats: [Threat], at: Int, cause: Str) {
  require 0 <= at < threats.size, threats[at].chance == 0
  claim add_at_most(caused_by(threats, cause), caused_by(threats.without(at), cause), threats[at])
}

proof fn drawn_groups_pair_up(more: [Group], fewer: [Group], threats: [Threat], at: Int) {
  require 0 <= at < threats.size, threats[at].chance == 0
  require are_drawn_from(more, threats), are_drawn_from(fewer, threats.without(at))
  require every that in fewer {
    any this in more { this.cause == that.cause and this.chance == that.chance }
  }

  require every threat in threats.without(at) {
    any that in fewer { that.cause == threat.cause }
  }

  claim pair_up(more, fewer, threats[at])

  rest = threats.without(at)
  prove every this in more {
    add_at_most(this.threats, caused_by(rest, this.cause), threats[at])
  } by {
    each_cause_adds_at_most(threats, at, this.cause)
  }

  prove every this in more {
    every that in fewer {
      this.cause != that.cause or add_at_most(this.threats, that.threats, threats[at])
    }
  }

  prove every this in more {
    caused_by(rest, this.cause).size == 0 or any that in fewer { that.cause == this.cause }
  }
}

proof fn the_groups_pair_up(
  with_it: Register,
  without_it: Register,
  at: Int,
  more: [Group],
  fewer: [Group],
) {
  require lacks_a_left_out_risk(without_it, with_it, at)
  require with_it.is_grouped_as(more), without_it.is_grouped_as(fewer)
  claim pair_up(more, fewer, with_it.risks[at].threat())

  threats = with_it.risks.map(it => it.threat())
  prove without_it.risks.map(it => it.threat()) == threats.without(at)
  prove every risk in without_it.risks { with_it.risks.has(risk) }
  drawn_groups_pair_up(more, fewer, threats, at)
}

proof fn the_same_amounts_are_enough(
  more: [Group],
  fewer: [Group],
  amount: Size,
  confidence: Chance,
) {
  require only_add_dice(more, fewer, amount)
  claim is_enough(more, amount, confidence) == is_enough(fewer, amount, confidence)

  big.exponents_add(certain, rolls(more, []) - rolls(fewer, []), rolls(fewer, []))
}
