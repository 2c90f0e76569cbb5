// The search for a plan. It goes a little at a time, so that it can show its progress and be ended.
import ./choices {
  Choice, Terms, is_choice, is_next_to, is_obvious, is_open, open_ids, with_open_ones_taken_if,
}
import ./forecast { KeyFigures, key_figures }
import ./precautions { appraise, total_price, verdict_on }
import ./register { Register, all_typed_costs }

part proofs/search

pub const max_for_best = 12

// A step is one risk's part in one total. This many take about a tenth of a second.
const steps_at_a_time = 20_000_000

// Making a choice's register takes about this many steps for each risk.
const steps_to_choose = 500

// The ids of the risks whose precautions are switched.
type Move = List<Size>

// With few open precautions, the moves lead from the register to every choice. With more, they lead
// from the best choice so far to those next to it, and are tried in rounds until none helps.
pub type Search {
  pub readonly terms: Terms,
  pub readonly now: KeyFigures,
  pub readonly best: Choice,
  pub readonly tries_all: Bool,
  pub readonly moves: List<Move>,
  pub readonly tried: Size = 0,
  pub readonly round: Size = 1,
  pub readonly has_improved: Bool = false,
}
  claim @tried <= @moves.size and not (@tries_all and @has_improved)
  claim @tries_all == (@terms.register.risks.count(it => is_open(it)) <= max_for_best)
  claim @now.are_true_of(@terms.register, @terms.confidence, @terms.rounding)
    and @terms.allows(@best)
  claim every other: Register {
    not is_obvious(other, @terms.register) or @terms.is_no_better(other, @best)
  }
  // Each choice that has to be tried is no better than the best so far, or else is still to come.
  claim if @tries_all {
    every other: Register {
      not is_choice(other, @terms.register)
        or @terms.is_no_better(other, @best)
        or is_reached(other, @terms.register, @moves, @tried)
    }
  }
  claim if not @tries_all and not @has_improved {
    every other: Register {
      not is_next_to(other, @best.register)
        or @terms.is_no_better(other, @best)
        or is_reached(other, @best.register, @moves, @tried)
    }
  }

spec fn is_switched(other: Register, from: Register, move: [Size]) -> Bool {
  is_choice(other, from) and every at, was in from.risks {
    not is_open(was)
      or (other.risks[at].precaution.is_taken != was.precaution.is_taken) == move.has(was.id)
  }
}

spec fn is_reached(other: Register, from: Register, moves: [Move], tried: Int) -> Bool {
  any at, move in moves { at >= tried and is_switched(other, from, move) }
}

pub fn Search.new(terms: Terms) -> Search {
  require terms.excess() is none
  claim identical(result.terms, terms)

  register = terms.register
  best = best_of_the_obvious(terms)
  ids = open_ids(register)
  tries_all = ids.size <= max_for_best
  moves = if tries_all { subsets(ids) } else { ones_and_swaps(ids, best.register) }
  prove every other: Register {
    not tries_all or not is_choice(other, register) or is_reached(other, register, moves, 0)
  } by {
    if tries_all { a_choice_is_reached(other, register, ids, moves) }
  }

  Search {
    terms,
    now: key_figures(register, terms.confidence, terms.rounding),
    best,
    tries_all,
    moves,
  }
}

pub fn Search.is_done(self) -> Bool { @tried == @moves.size and not @has_improved }

pub fn Search.advanced(self) -> Search {
  claim identical(result.terms, @terms)

  var search = copy self, steps = 0
  while steps < steps_at_a_time and not search.is_done() { steps += search.step() }
  search
}

// Returns roughly how many steps it took.
fn Search.step(edit self) -> Int {
  require not @is_done()
  claim identical(@terms, old @terms)

  if @tried == @moves.size {
    moves = ones_and_swaps(open_ids(@terms.register), @best.register)
    self = Search { ..copy self, moves, tried: 0, round: @round + 1, has_improved: false }
    return 0
  }

  next = switched(if @tries_all { @terms.register } else { @best.register }, @moves[@tried])
  if improvement(@terms, @best, next) is some(better) {
    @best = better
    @has_improved = not @tries_all
  }

  @tried += 1
  next.risks.size
    * (steps_to_choose + if @terms.fits(next) { all_typed_costs(next.risks) } else { 0 })
}

fn best_of_the_obvious(terms: Terms) -> Choice {
  proved require terms.excess() is none
  claim terms.allows(result)
  claim every other: Register {
    not is_obvious(other, terms.register) or terms.is_no_better(other, result)
  }

  register = terms.register
  no_more = with_open_ones_taken_if(register, _ => false)
  paying = with_open_ones_taken_if(register, it => verdict_on(register, it) == :pays)
  all = with_open_ones_taken_if(register, _ => true)
  prove every other: Register {
    if is_choice(other, register)
        and every risk in other.risks { not is_open(risk) or risk.precaution.is_taken } {
      other == all
    }
  }

  prove every other: Register {
    if is_choice(other, register)
        and every risk in other.risks { not is_open(risk) or not risk.precaution.is_taken } {
      other == no_more
    }
  }

  prove every other: Register {
    if is_choice(other, register) and every at, was in register.risks {
      not is_open(was) or other.risks[at].precaution.is_taken == precautions.pays(register, was)
    } {
      other == paying
    }
  }

  prove every other: Register {
    not is_obvious(other, register)
      or other == no_more
      or other == register
      or other == paying
      or other == all
  }

  var best = weighed(terms, no_more)
  best = improvement(terms, best, register) else best
  best = improvement(terms, best, paying) else best
  best = improvement(terms, best, most_for_the_budget(terms, no_more)) else best
  improvement(terms, best, all) else best
}

// Spends what `no_more` leaves of the budget, first on what saves most for its price. From a start
// that spends little, the search may stop where no one precaution cuts the reserve, though two
// would.
fn most_for_the_budget(terms: Terms, no_more: Register) -> Register {
  claim is_choice(result, terms.register)

  register = terms.register
  offers = open_ids(register).map(id => {
    risk = register.risks.first_where(it => it.id == id) else panic("the register has this risk")
    (some(price), some(appraisal)) = (risk.precaution.price, appraise(register, risk))
      else panic("an open precaution has its figures")
    (id, price, appraisal.saving / max(price, 1))
  })

  var spent = total_price(no_more), wanted = List<Size>()
  for (id, price, _) in offers.sorted_by(((_, _, value)) => -value) {
    if terms.budget is some(budget) and spent + price > budget { continue }
    spent += price
    wanted.push(id)
  }

  with_open_ones_taken_if(register, it => wanted.has(it.id))
}

fn weighed(terms: Terms, register: Register) -> Choice {
  claim identical(result.register, register)
  claim result.figures.are_true_of(register, terms.confidence, terms.rounding)
  claim every other: Register { other != register or terms.is_no_better(other, result) } by {
    equal_choices_score_alike(terms, result, other)
  }

  Choice { register, figures: key_figures(register, terms.confidence, terms.rounding) }
}

// Returns `next` if it fits, and is better than `best`.
fn improvement(terms: Terms, best: Choice, next: Register) -> Choice? {
  proved require terms.allows(best), is_choice(next, terms.register)
  claim if result is some(better) { terms.allows(better) }

  claim every other: Register {
    if other == next or terms.is_no_better(other, best) {
      terms.is_no_better(other, result else best)
    }
  }

  if not terms.fits(next) { return none }
  found = weighed(terms, next)
  if terms.rank(found) < terms.rank(best) { found } else { none }
}

fn switched(register: Register, move: [Size]) -> Register {
  claim is_choice(result, register)
  claim every other: Register { not is_switched(other, register, move) or other == result }

  with_open_ones_taken_if(register, it => it.precaution.is_taken != move.has(it.id))
}

fn subsets(ids: [Size]) -> List<Move> {
  claim every wanted: List<Size> { result.has(ids.filter(id => wanted.has(id))) }

  var found: List<Move> = [[]]
  for id in ids { found = found + found.map(it => it + [id]) }

  found
}

fn ones_and_swaps(ids: [Size], from: Register) -> List<Move> {
  proved require every risk in from.risks { not is_open(risk) or ids.has(risk.id) }
  claim every other: Register {
    not is_next_to(other, from) or is_reached(other, from, result, 0)
  } by {
    a_neighbor_is_reached(other, from, result)
  }

  taken = ids.filter(id => is_taken(from, id))
  untaken = ids.filter(id => not is_taken(from, id))
  prove every risk in from.risks { is_taken(from, risk.id) == risk.precaution.is_taken }

  ones_and_pairs(ids, taken, untaken)
}

fn ones_and_pairs(ones: [Size], these: [Size], those: [Size]) -> List<Move> {
  claim every one in ones { result.has([one]) }
  claim every one in these {
    every other in those { result.has([one, other]) }
  }

  ones.map(one => [one]) + these.flat_map(one => those.map(other => [one, other]))
}

fn is_taken(register: Register, id: Size) -> Bool {
  register.risks.any(it => it.id == id and it.precaution.is_taken)
}
