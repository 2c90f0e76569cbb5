// A slow and obvious model of a whole register, written from README.md. It reads only the rows'
// fields, and so shares nothing with the code or with the definitions that it's proved against.
import ./odds { Chance }
import ./register { Register }
import ./risk { Precaution, Risk }
import ./rounding { Rounding }
import ./slow_model { SmallCost, Tenths }

pub table DrawnCause | label: Str {
  no_cause           | ""
  storm              | "Storm"
  strike             | "Strike"
}

pub data DrawnRow {
  tenths: Tenths,
  cost: SmallCost?,
  // With no `cost` a row is left out anyway, so it may have this one and no chance instead.
  lone_cost: SmallCost?,
  cause: DrawnCause,
  price: SmallCost?,
  tenths_after: Tenths?,
  cost_after: SmallCost?,
  is_taken: Bool,
  is_decided: Bool,
}

pub data DrawnRegister { storm: Chance, strike: Tenths?, rows: [DrawnRow; 4] }

pub fn DrawnRegister.register(self) -> Register {
  var register = Register {}
  register.cause_chances["Storm"] = @storm
  if @strike is some(tenths) { register.cause_chances["Strike"] = tenths * 100 }
  for id, row in @rows {
    precaution = Precaution {
      price: row.price,
      chance_after: row.tenths_after.map(tenths => tenths * 100),
      cost_after: row.cost_after,
      is_taken: row.is_taken,
      is_decided: row.is_decided,
    }

    lacks_chance = row.cost is none and row.lone_cost is not none
    register.risks.push(Risk {
      id,
      chance: if lacks_chance { none } else { row.tenths * 100 },
      cost: if lacks_chance { row.lone_cost } else { row.cost },
      cause: row.cause.label,
      precaution,
    })
  }

  register
}

data Outcome { loss: Int, ways: i128, causes: List<Text> }

pub type Outcomes { all: List<Outcome>, costs: Int }

// `taken` says, row by row, which precautions to suppose are taken.
pub fn Outcomes.new(register: Register, taken: [Bool]) -> Outcomes {
  var all: List<Outcome> = [Outcome { loss: 0, ways: 1, causes: [] }]
  for cause, chance in register.cause_chances {
    all = all.flat_map(it => either(chance, Outcome { ..it, causes: it.causes + [cause] }, it))
  }

  for at, risk in register.risks {
    (some(usual_chance), some(usual_cost)) = (risk.chance, risk.cost) else continue
    var chance = usual_chance, cost = usual_cost
    if taken[at] and risk.precaution.chance_after is some(after) and after < chance {
      chance = after
    }

    if taken[at] and risk.precaution.cost_after is some(after) and after < cost { cost = after }
    all = all.flat_map(it => {
      is_spared = register.cause_chances.has(risk.cause) and not it.causes.has(risk.cause)
      either(chance, Outcome { ..it, loss: it.loss + if is_spared { 0 } else { cost } }, it)
    })
  }

  Outcomes {
    all: all.filter(it => it.ways > 0).sorted_by(it => it.loss),
    costs: register.risks.filter(it => it.chance is not none).filter_map(it => it.cost).sum(),
  }
}

fn either(chance: Int, if_so: Outcome, if_not: Outcome) -> List<Outcome> {
  // What's sure needs no die, which keeps a long register's ways within an i128.
  if chance == 1000 { return [if_so] }
  if chance == 0 { return [if_not] }
  [
    Outcome { ..if_so, ways: if_so.ways * chance },
    Outcome { ..if_not, ways: if_not.ways * (1000 - chance) },
  ]
}

pub fn as_it_stands(register: Register) -> Outcomes {
  Outcomes(register, register.risks.map(it => it.precaution.is_taken))
}

pub fn with_no_precautions(register: Register) -> Outcomes {
  Outcomes(register, register.risks.map(_ => false))
}

// The outcomes with one row's precaution, and then those without it.
pub fn with_and_without(register: Register, at: Size) -> (Outcomes, Outcomes) {
  var taken = register.risks.map(it => it.precaution.is_taken)
  taken[at] = true
  with_it = Outcomes(register, taken)
  taken[at] = false
  (with_it, Outcomes(register, taken))
}

fn Outcomes.weighted(self, figure: fn(Int) -> Int) -> i128 {
  var sum: i128 = 0
  for outcome in @all { sum += outcome.ways * figure(outcome.loss) }
  sum
}

pub fn Outcomes.reserve(self, confidence: Chance) -> Int {
  var needed = @weighted(_ => confidence), reserve = 0
  for outcome in @all {
    if needed > 0 { reserve = outcome.loss }
    needed -= outcome.ways * 1000
  }

  reserve
}

// The reserve to ask for. It counts up to a multiple of the step that's named on the page, but
// never past the sum of the costs that have a chance beside them.
pub fn Outcomes.rounded_reserve(self, confidence: Chance, rounding: Rounding) -> Int {
  var reserve = @reserve(confidence)
  step = rounding.label.replace("k", "").to_int() else return reserve
  while reserve % step != 0 and reserve < @costs { reserve += 1 }
  reserve
}

// This is in millionths of a thousand.
pub fn Outcomes.average(self) -> Int {
  Int(@weighted(loss => loss * 1_000_000) / @weighted(_ => 1))
}

pub fn Outcomes.totals(self) -> List<Int> { @all.group_by(it => it.loss).keys() }
