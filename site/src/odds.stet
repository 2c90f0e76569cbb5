// What the page means by the chance of a total loss. The code that works out the figures is proved
// against the definitions here.
import big { power }

// A chance is counted in tenths of a percent, so that every typed one is a whole number.
pub const certain = 1000

pub type Chance = Int where 0 <= it <= certain

// An amount of money, in whole thousands.
pub type Money = Int where it >= 0

// All that the arithmetic needs to know about a risk. Its chance applies once its cause has
// happened, and its cause is "" if it needs none.
pub data Threat { cause: Text, chance: Chance, cost: Money }
pub Threat is Ordered

// A cause, and the threats that can strike only if it happens.
pub data Group { cause: Text, chance: Chance, threats: List<Threat> }

// Picture a die with 1,000 sides being rolled once for each cause, and once for each threat. The
// `loose` threats are those whose cause is known to have happened.
pub spec fn rolls(groups: [Group], loose: [Threat]) -> Int {
  claim result >= 0

  groups.sum(group => 1 + group.threats.size) + loose.size
}

// The number of ways in which the dice can fall, all equally likely.
pub spec fn all_ways(groups: [Group], loose: [Threat]) -> Int {
  power(certain, rolls(groups, loose))
}

// The number of those ways in which no more than `amount` is lost.
pub spec fn ways_within(groups: [Group], loose: [Threat], amount: Int) -> Int {
  decreases (groups.size, loose.size)
  claim if amount < 0 { result == 0 }

  if loose.last() is some(threat) {
    rest = loose[..loose.size - 1]
    return threat.chance * ways_within(groups, rest, amount - threat.cost)
      + (certain - threat.chance) * ways_within(groups, rest, amount)
  }

  // A cause is rolled once for all of its threats. It sets them all loose, or else none of their
  // dice matter.
  group = groups.last() else return if amount >= 0 { 1 } else { 0 }
  others = groups[..groups.size - 1]
  spared = power(certain, group.threats.size) * ways_within(others, [], amount)
  group.chance * ways_within(others, group.threats, amount) + (certain - group.chance) * spared
}

// Whether the chance of losing no more than `amount` is at least `confidence`.
pub spec fn is_enough(groups: [Group], amount: Int, confidence: Int) -> Bool {
  certain * ways_within(groups, [], amount) >= confidence * all_ways(groups, [])
}

// What's lost if every threat strikes. A threat's cost is what any precaution that's taken leaves.
pub spec fn costs_after_precautions(groups: [Group]) -> Int {
  groups.sum(group => group.threats.sum(threat => threat.cost))
}

// What's lost if everything happens that has any chance of it.
pub spec fn worst_case(groups: [Group], loose: [Threat]) -> Int {
  claim 0 <= result <= costs_after_precautions(groups) + loose.sum(threat => threat.cost)

  groups.sum(group => if group.chance > 0 { possible_cost(group.threats) } else { 0 })
    + possible_cost(loose)
}

pub spec fn possible_cost(threats: [Threat]) -> Int {
  claim 0 <= result <= threats.sum(threat => threat.cost)

  threats.sum(threat => if threat.chance > 0 { threat.cost } else { 0 })
}

pub proof fn only_the_worst_case_is_sure(groups: [Group], loose: [Threat], amount: Int) {
  decreases (groups.size, loose.size)
  claim ways_within(groups, loose, amount) <= all_ways(groups, loose)
  claim (ways_within(groups, loose, amount) == all_ways(groups, loose))
    == (amount >= worst_case(groups, loose))

  if loose.last() is some(threat) {
    rest = loose[..loose.size - 1]
    only_the_worst_case_is_sure(groups, rest, amount)
    only_the_worst_case_is_sure(groups, rest, amount - threat.cost)

    // An amount is sure only if it's sure whichever way this threat's die can fall.
    sure_either_way(
      threat.chance,
      ways_within(groups, rest, amount - threat.cost),
      ways_within(groups, rest, amount),
      all_ways(groups, rest),
    )
  } else if groups.last() is some(group) {
    others = groups[..groups.size - 1]
    only_the_worst_case_is_sure(others, [], amount)
    only_the_worst_case_is_sure(others, group.threats, amount)
    big.exponents_add(certain, group.threats.size, rolls(others, []))
  }
}

proof fn sure_either_way(chance: Chance, if_so: Int, if_not: Int, all: Int) {
  require if_so <= all, if_not <= all

  spec ways = chance * if_so + (certain - chance) * if_not
  claim ways <= certain * all
  claim (ways == certain * all)
    == ((chance == 0 or if_so == all) and (chance == certain or if_not == all))
}
