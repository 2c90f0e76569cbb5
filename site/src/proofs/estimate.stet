// Shows that each roll adds at most a trillionth to the error.
part of estimate

import big { power }

proof fn blend_is_near(
  chance: odds.Chance,
  if_so: Share,
  if_not: Share,
  ways_so: Int,
  ways_not: Int,
  all: Int,
  slack: Int,
) {
  require all > 0, is_near(if_so, ways_so, all, slack), is_near(if_not, ways_not, all, slack)
  claim is_near(
    blend(chance, if_so, if_not),
    chance * ways_so + (certain - chance) * ways_not,
    certain * all,
    slack + 1,
  )

  mul_monotonic(if_not * all, whole * ways_not, certain - chance)
  mul_monotonic(whole * ways_so, (if_so + slack) * all, chance)
}

proof fn threat_keeps_estimates(
  groups: [Group],
  loose: [Threat],
  threat: Threat,
  shares: [Share],
  next: [Share],
) {
  require are_estimates(shares, groups, loose), next.size == shares.size
  require every amount in 0..next.size { next[amount] == share_after(shares, threat, amount) }
  claim are_estimates(next, groups, loose + [threat])

  prove every amount in 0..next.size {
    is_estimate(next[amount], groups, loose + [threat], amount)
  } by {
    left = amount - threat.cost
    blend_is_near(
      threat.chance,
      if left < 0 { 0 } else { shares[left] },
      shares[amount],
      ways_within(groups, loose, left),
      ways_within(groups, loose, amount),
      all_ways(groups, loose),
      rolls(groups, loose),
    )
  }
}

// Dice that don't matter multiply the ways that count and all the ways alike.
proof fn idle_dice_keep_estimate(share: Share, groups: [Group], idle: [Threat], amount: Int) {
  require is_estimate(share, groups, [], amount)
  claim is_near(
    share,
    power(certain, idle.size) * ways_within(groups, [], amount),
    all_ways(groups, idle),
    rolls(groups, idle),
  )

  big.exponents_add(certain, idle.size, rolls(groups, []))
}

proof fn cause_keeps_estimates(
  groups: [Group],
  group: Group,
  struck: [Share],
  spared: [Share],
  next: [Share],
) {
  require are_estimates(struck, groups, group.threats), are_estimates(spared, groups, [])
  require next.size == struck.size, next.size == spared.size
  require every amount in 0..next.size {
    next[amount] == blend(group.chance, struck[amount], spared[amount])
  }

  claim are_estimates(next, groups + [group], [])

  prove every amount in 0..next.size {
    is_estimate(next[amount], groups + [group], [], amount)
  } by {
    idle_dice_keep_estimate(spared[amount], groups, group.threats, amount)
    blend_is_near(
      group.chance,
      struck[amount],
      spared[amount],
      ways_within(groups, group.threats, amount),
      power(certain, group.threats.size) * ways_within(groups, [], amount),
      all_ways(groups, group.threats),
      rolls(groups, group.threats),
    )
  }
}
