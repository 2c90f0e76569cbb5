// The average loss. It's added up row by row, and is proved to be the mean of the very odds that
// the reserve is read from.
import ./odds { Group, Threat, all_ways, certain, costs_after_precautions, ways_within }
import ./register { Register }

part proofs/averages

// An average is two chances times a cost, so in millionths of a thousand it's a whole number.
pub const average_unit = certain * certain

// Adds up each total up to `most`, once for every way in which exactly that much is lost.
spec fn sum_of_totals(groups: [Group], most: Int) -> Int {
  decreases most

  if most <= 0 { return 0 }
  ways = ways_within(groups, [], most) - ways_within(groups, [], most - 1)
  sum_of_totals(groups, most - 1) + most * ways
}

// Whether `average` is the mean of what's lost, over all the ways in which the dice can fall.
pub spec fn is_average(average: Int, groups: [Group]) -> Bool {
  average * all_ways(groups, [])
    == average_unit * sum_of_totals(groups, costs_after_precautions(groups))
}

// One threat's part of the average.
pub spec fn part_of_average(register: Register, threat: Threat) -> Int {
  register.chance_of(threat.cause) * (threat.chance * threat.cost)
}

pub fn average_of(register: Register, threat: Threat) -> Int {
  claim result == part_of_average(register, threat)

  register.chance_of(threat.cause) * threat.chance * threat.cost
}

pub fn average_loss(register: Register) -> Int {
  claim result == register.risks.sum(it => part_of_average(register, it.threat()))
  claim if register.groups() returns groups { is_average(result, groups) } by {
    parts_make_the_average(register, register.groups())
  }

  register.risks.sum(it => average_of(register, it.threat()))
}
