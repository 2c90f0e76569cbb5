import json
import random { Rng }
import ./example { example }
import ./odds { Chance }
import ./risk { Precaution, Risk }
import ./rounding { Rounding }
import ./sample_rows { risk_of }
import ./slow_plan { Model, taken_in }
import ./slow_register { DrawnRegister, Outcomes }

type SmallBudget = Int where 0 <= it <= 30

fn finished(terms: Terms) -> Search {
  var search = Search(terms)
  while not search.is_done() { search = search.advanced() }
  search
}

fn model_of(terms: Terms) -> Model {
  Model {
    register: terms.register,
    confidence: terms.confidence,
    rounding: terms.rounding,
    budget: terms.budget,
  }
}

fn expect_figures(figures: KeyFigures, model: Model, taken: [Bool]) {
  outcomes = Outcomes(model.register, taken)
  expect figures.reserve == outcomes.rounded_reserve(model.confidence, model.rounding)
  expect figures.price == model.price(taken) and figures.average == outcomes.average()
  expect figures.worst == outcomes.totals().last()
}

test "with few open precautions, it finds the best of all that fit" (
  drawn: DrawnRegister,
  confidence: Chance,
  budget: SmallBudget?,
) {
  terms = Terms {
    register: drawn.register(),
    confidence,
    rounding: each(Rounding.exact, :ten, :twenty_five),
    budget,
  }

  model = model_of(terms)
  fitting = model.all_choices().filter(it => model.fits(it))
  if fitting.is_empty() {
    expect terms.excess() == model.price(model.all_choices()[0]) - (budget else 0)
    return
  }

  search = finished(terms)
  taken = taken_in(search.best.register)
  expect search.tries_all and fitting.has(taken)
  expect fitting.all(it => model.score(taken) <= model.score(it))
  expect_figures(search.now, model, taken_in(terms.register))
  expect_figures(search.best.figures, model, taken)
}

// All but a few of the risks are certain, which keeps the model's outcomes few. The figures are
// alike enough for many choices to tie.
fn drawn_terms(open: Size, rounding: Rounding, edit rng: Rng) -> Terms {
  var register = Register {}
  register.cause_chances["Storm"] = 300
  for id in 0..open + 2 {
    precaution = Precaution {
      price: if id == open { none } else { some(rng.below(5)) },
      chance_after: if rng.chance(0.3) { some(0) } else { none },
      cost_after: rng.below(4),
      is_taken: rng.chance(0.5),
      is_decided: id > open,
    }

    percent = if id < 3 { 10 * rng.between(1, 5) } else { 100 }
    cause = if rng.chance(0.3) { "Storm" } else { "" }
    register.risks.push(risk_of(id, percent, rng.between(3, 7), cause, precaution))
  }

  budget = if rng.chance(0.3) { none } else { some(rng.between(4, 20)) }
  Terms { register, confidence: [500, 700, 900][rng.below(3)], rounding, budget }
}

test "with more, no obvious choice is better, and nor is one next to it" (seed: Int) {
  set_time_limit(5m)
  var rng = random.new(seed)
  terms = drawn_terms(13, each(Rounding.exact, :ten), edit rng)
  (model, search) = (model_of(terms), finished(terms))
  taken = taken_in(search.best.register)
  expect not search.tries_all and model.fits(taken)
  expect taken[13..] == taken_in(terms.register)[13..]
  expect_figures(search.best.figures, model, taken)

  score = model.score(taken)
  for other in model.obvious_choices() + model.next_to(taken) {
    expect not model.fits(other) or score <= model.score(other)
  }

  again = finished(Terms { ..terms, register: search.best.register })
  expect again.best.register == search.best.register
}

test "twelve open precautions are all tried, and give the best" {
  set_time_limit(2m)
  var rng = random.new(each(1, 2))
  terms = drawn_terms(12, each(Rounding.exact, :ten), edit rng)
  (model, search) = (model_of(terms), finished(terms))
  expect search.tries_all and search.moves.size == 4096
  expect model.score(taken_in(search.best.register))
    == model.all_choices().filter(it => model.fits(it)).map(it => model.score(it)).min()
}

test "it spends the budget where one more precaution doesn't pay, but several do" {
  // With the first four taken, a fifth would cut the reserve by less than its price.
  risks = List.filled_by(14, at => {
    risk_of(at, 33, 40 + at, precaution: Precaution { price: at, cost_after: 0 })
  })

  search =
    finished(Terms { register: Register { risks }, confidence: 900, rounding: :exact, budget: 30 })
  expect taken_in(search.best.register) == List.filled_by(14, at => at < 8)
}

// The rows that a search would leave, as they'd read in any order.
fn rows_after(terms: Terms) -> List<Text> {
  finished(terms).best.register.risks.map(it => json.encode(Risk { ..it, id: 0 })).sorted()
}

test "row order never affects it, even among rows that have no names" (seed: Int) {
  set_time_limit(5m)
  var rng = random.new(seed)
  var terms = drawn_terms([5, 13][rng.below(2)], each(Rounding.exact, :ten), edit rng)
  if rng.chance(0.5) {
    terms.register.risks = terms.register.risks.map(it => Risk { ..it, name: "" })
  }

  var risks = copy terms.register.risks
  rng.shuffle(edit risks)
  for at in 0..risks.size { risks[at].id = at }
  expect rows_after(Terms { ..terms, register: Register { ..terms.register, risks } })
    == rows_after(terms)
}

test "nor does the spelling that a cause got from its first row" {
  precaution = Precaution { price: 1, cost_after: 0 }
  risks: List<Risk> = [
    Risk { id: 1, chance: 1000, cost: 9, cause: "Tide", precaution },
    Risk { id: 2, chance: 1000, cost: 9, cause: each("Storm", "storm"), precaution },
  ]

  search =
    finished(Terms { register: Register { risks }, confidence: 900, rounding: :exact, budget: 1 })
  expect taken_in(search.best.register) == [false, true]
}

test "a precaution is passed over only if it's undecided and lacks a figure" {
  var register = example()
  register.risks[0].precaution.price = none
  register.risks[1].chance = none
  register.risks[2].cost = none
  register.risks[3].cost = none
  register.risks[4].precaution = Precaution { name: "Standby supplier", is_decided: true }
  register.risks[5].chance = 0
  expect choices.passed_over(register).map(it => it.id) == [1, 2, 4]
  expect open_ids(register).sorted() == [6, 7, 9]
}
