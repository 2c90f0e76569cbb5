// Counts the ways to lose each amount in integers of any size, so that nothing is ever rounded.
import big { Integer, power }
import ./odds { Chance, Group, Threat, all_ways, certain, is_enough, rolls, ways_within }

// Returns the least amount that's enough, given a `limit` that's known to be enough.
pub fn least_enough(groups: [Group], confidence: Chance, limit: Size) -> Size {
  proved require is_enough(groups, limit, confidence)
  claim result <= limit and is_enough(groups, result, confidence)
  claim every less in 0..result { not is_enough(groups, less, confidence) }

  ways = count_ways(groups, limit)
  roll_count = groups.sum(group => 1 + group.threats.size)
  needed = Integer.from_int(certain).pow(roll_count).mul_int(confidence)
  for amount in 0..limit {
    if ways[amount].mul_int(certain).compare(needed) >= 0 { return amount }
  }

  limit
}

spec fn are_counts(ways: [Integer], groups: [Group], loose: [Threat]) -> Bool {
  every amount in 0..ways.size { ways[amount].value() == ways_within(groups, loose, amount) }
}

// For each amount below `size`, counts the ways to lose no more than that.
fn count_ways(groups: [Group], size: Size) -> List<Integer> {
  claim result.size == size and are_counts(result, groups, [])

  var ways = List.filled(size, Integer.from_int(1))
  for at, group in groups {
    invariant ways.size == size and are_counts(ways, groups[..at], [])

    var struck = copy ways
    for done, threat in group.threats {
      invariant struck.size == size and are_counts(struck, groups[..at], group.threats[..done])

      struck = with_threat(struck, threat)
    }

    ways = with_cause(group, struck, ways)
  }

  ways
}

fn with_threat(ways: [Integer], threat: Threat) -> List<Integer> {
  List.filled_by(ways.size, amount => {
    missed = ways[amount].mul_int(certain - threat.chance)
    if amount < threat.cost { return missed }
    missed.add(ways[amount - threat.cost].mul_int(threat.chance))
  })
}

fn with_cause(group: Group, struck: [Integer], spared: [Integer]) -> List<Integer> {
  idle_ways = Integer.from_int(certain).pow(group.threats.size)
  List.filled_by(struck.size, amount => {
    missed = idle_ways.mul(spared[amount]).mul_int(certain - group.chance)
    missed.add(struck[amount].mul_int(group.chance))
  })
}
