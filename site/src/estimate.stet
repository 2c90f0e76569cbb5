// Works out the chance of every total loss in ordinary integers. That's far quicker than
// exact.stet, and the little that's lost by rounding is proved to be small.
import ./odds { Group, Threat, all_ways, certain, rolls, ways_within }

part proofs/estimate

// A share is a probability in trillionths. A thousand times this still fits in a JavaScript number.
pub const whole = 1_000_000_000_000

pub type Share = Int where 0 <= it <= whole

// Whether `share` is `ways` out of `all`, or is short of that by at most `slack` trillionths.
pub spec fn is_near(share: Int, ways: Int, all: Int, slack: Int) -> Bool {
  share * all <= whole * ways <= (share + slack) * all
}

// Each roll of a die is rounded down once, which loses less than a trillionth.
pub spec fn is_estimate(share: Int, groups: [Group], loose: [Threat], amount: Int) -> Bool {
  is_near(share, ways_within(groups, loose, amount), all_ways(groups, loose), rolls(groups, loose))
}

pub spec fn are_estimates(shares: [Share], groups: [Group], loose: [Threat]) -> Bool {
  every amount in 0..shares.size { is_estimate(shares[amount], groups, loose, amount) }
}

// For each amount below `size`, returns the chance of losing no more than that.
pub fn chances_within(groups: [Group], size: Size) -> List<Share> {
  claim result.size == size and are_estimates(result, groups, [])

  var shares = List<Share>.filled(size, whole)
  for at, group in groups {
    invariant shares.size == size and are_estimates(shares, groups[..at], [])

    var struck = copy shares
    for done, threat in group.threats {
      // `struck` supposes that this group's cause has happened.
      invariant struck.size == size and are_estimates(struck, groups[..at], group.threats[..done])

      next = with_threat(struck, threat)
      proof threat_keeps_estimates(groups[..at], group.threats[..done], threat, struck, next)
      struck = next
    }

    blended =
      List<Share>.filled_by(size, amount => blend(group.chance, struck[amount], shares[amount]))
    proof cause_keeps_estimates(groups[..at], group, struck, shares, blended)
    shares = blended
  }

  shares
}

fn with_threat(shares: [Share], threat: Threat) -> List<Share> {
  List<Share>.filled_by(shares.size, amount => share_after(shares, threat, amount))
}

// If the threat strikes, the others have to fit in what's left of the amount.
fn share_after(shares: [Share], threat: Threat, amount: Int) -> Share {
  struck = if amount < threat.cost { 0 } else { shares[amount - threat.cost] }
  blend(threat.chance, struck, shares[amount])
}

fn blend(chance: odds.Chance, if_so: Share, if_not: Share) -> Share {
  (chance * if_so + (certain - chance) * if_not) / certain
}
