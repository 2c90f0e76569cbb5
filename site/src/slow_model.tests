// A slow and obvious model for the tests. It visits every combination of causes and threats.
import ./odds { Chance, Group, Threat }

// Round chances make it likely that a total's odds tie with the confidence.
pub type Tenths = Int where 0 <= it <= 10
pub type SmallCost = Int where 0 <= it <= 12

pub data DrawnThreat { is_of_first: Bool, tenths: Tenths, cost: SmallCost }
pub data Drawn { first: Chance, second: Tenths, threats: [DrawnThreat; 4] }

// Each of the two causes and four threats has a die with 1,000 sides.
pub const drawn_ways = 1000.pow(6)

pub fn threat(chance: Chance, cost: Int) -> Threat { Threat { cause: "", chance, cost } }

pub fn independent(threats: [Threat]) -> List<Group> {
  [Group { cause: "", chance: 1000, threats }]
}

pub fn Drawn.groups(self) -> List<Group> {
  [
    Group { cause: "first", chance: @first, threats: @threats_of(true) },
    Group { cause: "second", chance: @second * 100, threats: @threats_of(false) },
  ]
}

fn Drawn.threats_of(self, is_first: Bool) -> List<Threat> {
  @threats
    .filter(drawn => drawn.is_of_first == is_first)
    .map(drawn => threat(drawn.tenths * 100, drawn.cost))
}

// Counts the ways to lose no more than `amount`, out of `drawn_ways`.
pub fn Drawn.ways_up_to(self, amount: Int) -> Int {
  var found = 0
  for bits in 0..64 {
    var ways = sides(is_set(bits, 4), @first) * sides(is_set(bits, 5), @second * 100), loss = 0
    for at, drawn in @threats {
      ways *= sides(is_set(bits, at), drawn.tenths * 100)
      is_caused = is_set(bits, if drawn.is_of_first { 4 } else { 5 })
      if is_caused and is_set(bits, at) { loss += drawn.cost }
    }

    if loss <= amount { found += ways }
  }

  found
}

pub fn Drawn.reserve(self, confidence: Chance) -> Int {
  var amount = 0
  while @ways_up_to(amount) < drawn_ways / 1000 * confidence { amount += 1 }
  amount
}

fn is_set(bits: Int, at: Int) -> Bool { ((bits >> at) & 1) == 1 }

fn sides(happens: Bool, chance: Int) -> Int {
  if happens { chance } else { 1000 - chance }
}
