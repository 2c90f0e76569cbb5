// The whole range of a project's losses, and the reserve that's read off it.
import ./estimate { Share, are_estimates, is_estimate, whole }
import ./exact
import ./odds {
  Chance, Group, all_ways, certain, costs_after_precautions, is_enough, rolls, worst_case,
}
import ./spread { Spread }

// `within` has the chance of losing no more than each amount, from 0 to the costs after
// precautions.
pub type Losses { pub readonly groups: List<Group>, pub readonly within: List<Share> }
  claim @within.size == costs_after_precautions(@groups) + 1
  claim are_estimates(@within, @groups, [])

pub fn Losses.new(take groups: List<Group>) -> Losses {
  claim identical(result.groups, groups)

  most = groups.sum(group => group.threats.sum(threat => threat.cost))
  Losses { within: estimate.chances_within(groups, most + 1), groups }
}

pub fn Losses.worst(self) -> Size {
  claim result == worst_case(@groups, [])

  @groups.sum(group => if group.chance > 0 {
    group.threats.sum(threat => if threat.chance > 0 { threat.cost } else { 0 })
  } else {
    0
  })
}

// The reserve is the least amount that's enough.
pub spec fn is_reserve(amount: Int, groups: [Group], confidence: Int) -> Bool {
  is_enough(groups, amount, confidence)
    and every less in 0..amount { not is_enough(groups, less, confidence) }
}

// The estimates nearly always settle it. Where one is too close to call, the ways are counted.
pub fn Losses.reserve(self, confidence: Chance) -> Size {
  claim is_reserve(result, @groups, confidence)
  claim result <= costs_after_precautions(@groups)

  worst = @worst()
  prove every amount in 0..=worst { is_enough(@groups, amount, certain) == (amount == worst) } by {
    odds.only_the_worst_case_is_sure(@groups, [], amount)
  }

  // The far tail is always too close to call, and would be slow to count.
  if confidence == certain { return worst }

  needed = confidence * (whole / certain)
  slack = @groups.sum(group => 1 + group.threats.size)
  var surely_enough = worst, is_close = false
  for amount in 0..worst {
    invariant is_close or every less in 0..amount { not is_enough(@groups, less, confidence) }

    proof estimate_settles(@within[amount], @groups, amount, confidence)
    if @within[amount] >= needed {
      surely_enough = amount
      break
    }

    if @within[amount] + slack >= needed { is_close = true }
  }

  if is_close { exact.least_enough(@groups, confidence, surely_enough) } else { surely_enough }
}

pub fn Losses.spread(take self) -> Spread { Spread { within: @within } }

// Every total that can happen, however unlikely it is, from the least to the greatest.
pub fn Losses.possible_totals(self) -> List<Size> {
  var possible = List.filled_by(@within.size, total => total == 0)
  for group in @groups {
    var struck = copy possible
    for threat in group.threats {
      for total in reverse 0..struck.size {
        by_striking = total >= threat.cost and struck[total - threat.cost]
        struck[total] = is_possible(threat.chance, by_striking, struck[total])
      }
    }

    for total in 0..possible.size {
      possible[total] = is_possible(group.chance, struck[total], possible[total])
    }
  }

  List<Size>.filled_by(possible.size, total => total).filter(total => possible[total])
}

fn is_possible(chance: Chance, if_so: Bool, if_not: Bool) -> Bool {
  (if_so and chance > 0) or (if_not and chance < certain)
}

proof fn estimate_settles(share: Share, groups: [Group], amount: Int, confidence: Chance) {
  require is_estimate(share, groups, [], amount)

  spec needed = confidence * (whole / certain)
  claim if share >= needed { is_enough(groups, amount, confidence) }
  claim if share + rolls(groups, []) < needed { not is_enough(groups, amount, confidence) }
}
