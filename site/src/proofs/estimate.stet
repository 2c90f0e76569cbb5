// Shows that each roll adds at most a trillionth to the error.
part of estimate

import big { power }

proof fn blend_is_near(
  chance: odds.Chance,
  if_so: Share,
  if_not: Share,
  ways_so: Int,
  ways_not: Int,
  all: Int,
  slack: Int,
) {
  require all > 0, is_near(if_so, ways_so, all, slack), is_near(if_not, ways_not, all, slack)
  claim is_near(
    blend(chance, if_so, if_not),
    chance * ways_so + (certain - chance) * ways_not,
    certain * all,
    slack + 1,
  )

  mul_monotonic(if_so * all, whole * ways_so, chance)
  mul_monotonic(if_not * all, whole * ways_not, certain - chance)
  mul_monotonic(whole * ways_so, (if_so + slack) * all, chance)
  mul_monotonic(whole * ways_not, (if_not + slack) * all, certain - chance)
  unrounded = chance * if_so + (certain - chance) * if_not
  mul_monotonic(certain * blend(chance, if_so, if_not), unrounded, all)
  mul_monotonic(unrounded, certain * (blend(chance, if_so, if_not) + 1), all)
}

proof fn threat_keeps_estimates(
  groups: [Group],
  loose: [Threat],
  threat: Threat,
  shares: [Share],
  next: [Share],
) {
  require are_estimates(shares, groups, loose), next.size == shares.size
  require every amount in 0..next.size { next[amount] == share_after(shares, threat, amount) }
  claim are_estimates(next, groups, loose + [threat])

  prove all_ways(groups, loose + [threat]) == certain * all_ways(groups, loose)
  prove every amount in 0..next.size {
    is_estimate(next[amount], groups, loose + [threat], amount)
  } by {
    left = amount - threat.cost
    blend_is_near(
      threat.chance,
      if left < 0 { 0 } else { shares[left] },
      shares[amount],
      ways_within(groups, loose, left),
      ways_within(groups, loose, amount),
      all_ways(groups, loose),
      rolls(groups, loose),
    )
  }
}

// Dice that don't matter multiply the ways that count and all the ways alike.
proof fn idle_dice_keep_estimate(share: Share, groups: [Group], idle: [Threat], amount: Int) {
  require is_estimate(share, groups, [], amount)
  claim is_near(
    share,
    power(certain, idle.size) * ways_within(groups, [], amount),
    all_ways(groups, idle),
    rolls(groups, idle),
  )

  (ways, all) = (ways_within(groups, [], amount), all_ways(groups, []))
  big.exponents_add(certain, idle.size, rolls(groups, []))
  mul_monotonic(share * all, whole * ways, power(certain, idle.size))
  mul_monotonic(whole * ways, (share + rolls(groups, [])) * all, power(certain, idle.size))
  mul_nonnegative(idle.size, all_ways(groups, idle))
}

proof fn cause_keeps_estimates(
  groups: [Group],
  group: Group,
  struck: [Share],
  spared: [Share],
  next: [Share],
) {
  require are_estimates(struck, groups, group.threats), are_estimates(spared, groups, [])
  require next.size == struck.size, next.size == spared.size
  require every amount in 0..next.size {
    next[amount] == blend(group.chance, struck[amount], spared[amount])
  }

  claim are_estimates(next, groups + [group], [])

  prove rolls(groups + [group], []) == rolls(groups, group.threats) + 1
  prove all_ways(groups + [group], []) == certain * all_ways(groups, group.threats)
  prove every amount in 0..next.size {
    is_estimate(next[amount], groups + [group], [], amount)
  } by {
    idle_dice_keep_estimate(spared[amount], groups, group.threats, amount)
    blend_is_near(
      group.chance,
      struck[amount],
      spared[amount],
      ways_within(groups, group.threats, amount),
      power(certain, group.threats.size) * ways_within(groups, [], amount),
      all_ways(groups, group.threats),
      rolls(groups, group.threats),
    )
  }
}
