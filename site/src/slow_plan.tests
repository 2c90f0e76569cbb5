// A slow and obvious model of what a plan has to be, written from README.md. A choice is a list
// that says, row by row, which precautions are taken.
import ./odds { Chance }
import ./register { Register }
import ./rounding { Rounding }
import ./slow_register { Outcomes }

pub data Model { register: Register, confidence: Chance, rounding: Rounding, budget: Int? }

pub fn taken_in(register: Register) -> List<Bool> {
  register.risks.map(it => it.precaution.is_taken)
}

pub fn Model.open_rows(self) -> List<Size> {
  var rows = List<Size>()
  for at, risk in @register.risks {
    if risk.precaution.is_decided or risk.precaution.price is none { continue }
    if risk.chance is not none and risk.cost is not none { rows.push(at) }
  }

  rows
}

pub fn Model.price(self, taken: [Bool]) -> Int {
  var price = 0
  for at, risk in @register.risks {
    if taken[at] { price += risk.precaution.price else 0 }
  }

  price
}

pub fn Model.fits(self, taken: [Bool]) -> Bool {
  if @budget is some(budget) { @price(taken) <= budget } else { true }
}

// The sum, the average loss plus prices, and the number of changes.
pub fn Model.score(self, taken: [Bool]) -> (Int, Int, Int) {
  outcomes = Outcomes(@register, taken)
  var changes = 0
  for at, risk in @register.risks {
    if taken[at] != risk.precaution.is_taken { changes += 1 }
  }

  price = @price(taken)
  (
    outcomes.rounded_reserve(@confidence, @rounding) + price,
    outcomes.average() + price * 1_000_000,
    changes,
  )
}

pub fn Model.all_choices(self) -> List<List<Bool>> {
  rows = @open_rows()
  List.filled_by(2.pow(rows.size), bits => {
    var taken = taken_in(@register)
    for place, at in rows { taken[at] = ((bits >> place) & 1) == 1 }
    taken
  })
}

// The present choice, and then just those that pay, none and all.
pub fn Model.obvious_choices(self) -> List<List<Bool>> {
  present = taken_in(@register)
  var paying = copy present, no_more = copy present, all = copy present
  for at in @open_rows() {
    (with_it, without_it) = slow_register.with_and_without(@register, at)
    price = @register.risks[at].precaution.price else 0
    paying[at] = without_it.average() - with_it.average() > price * 1_000_000
    no_more[at] = false
    all[at] = true
  }

  [present, paying, no_more, all]
}

// Each taking of one, dropping of one, and swap of one for another.
pub fn Model.next_to(self, taken: [Bool]) -> List<List<Bool>> {
  var found = List<List<Bool>>()
  for one in @open_rows() {
    for other in @open_rows() {
      if one != other and (not taken[one] or taken[other]) { continue }
      var next: List<Bool> = taken
      next[one] = not taken[one]
      next[other] = not taken[other]
      found.push(next)
    }
  }

  found
}
