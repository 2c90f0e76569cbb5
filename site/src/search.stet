// The search for a plan. It goes a little at a time, so that it can show its progress and be ended.
import ./choices { Terms, choosing, open_ids, rank }
import ./forecast { KeyFigures, key_figures }
import ./precautions { verdict_on }
import ./register { Register, total_cost }

pub const max_for_best = 12

// A step is one risk's part in one total. This many take about a tenth of a second.
const steps_at_a_time = 20_000_000

// Making a choice's register takes about this many steps for each risk.
const steps_to_choose = 500

// The ids of the risks whose precautions are switched.
type Move = List<Size>

pub data Choice { register: Register, figures: KeyFigures }

// With few open precautions, the moves lead from the register to every choice. With more, they lead
// from the best choice so far to those next to it, and are tried in rounds until none helps.
pub type Search {
  pub readonly terms: Terms,
  pub readonly now: KeyFigures,
  pub readonly best: Choice,
  pub readonly tries_all: Bool,
  pub readonly moves: List<Move>,
  pub readonly tried: Size = 0,
  pub readonly round: Size = 1,
  has_improved: Bool = false,
}

pub fn Search.new(terms: Terms) -> Search {
  require terms.excess() is none

  register = terms.register
  var best = weighed(terms, choosing(register, _ => false))
  best = improvement(terms, best, register) else best
  best =
    improvement(terms, best, choosing(register, it => verdict_on(register, it) == :pays)) else best
  best = improvement(terms, best, choosing(register, _ => true)) else best

  ids = open_ids(register)
  tries_all = ids.size <= max_for_best
  Search {
    terms,
    now: key_figures(register, terms.confidence),
    best,
    tries_all,
    moves: if tries_all { subsets(ids) } else { ones_and_swaps(ids, best.register) },
  }
}

pub fn Search.is_done(self) -> Bool { @tried == @moves.size and not @has_improved }

pub fn Search.advanced(self) -> Search {
  var search = copy self, steps = 0
  while steps < steps_at_a_time and not search.is_done() { steps += search.step() }
  search
}

// Returns roughly how many steps it took.
fn Search.step(edit self) -> Int {
  if @tried == @moves.size {
    moves = ones_and_swaps(open_ids(@terms.register), @best.register)
    self = Search { ..copy self, moves, tried: 0, round: @round + 1, has_improved: false }
    return 0
  }

  next = switched(if @tries_all { @terms.register } else { @best.register }, @moves[@tried])
  if improvement(@terms, @best, next) is some(better) {
    @best = better
    @has_improved = not @tries_all
  }

  @tried += 1
  next.risks.size * (steps_to_choose + if @terms.fits(next) { total_cost(next.risks) } else { 0 })
}

fn weighed(terms: Terms, register: Register) -> Choice {
  Choice { register, figures: key_figures(register, terms.confidence) }
}

// Returns `next` if it fits, and is better than `best`.
fn improvement(terms: Terms, best: Choice, next: Register) -> Choice? {
  if not terms.fits(next) { return none }
  found = weighed(terms, next)
  if rank(next, found.figures, terms.register) < rank(best.register, best.figures, terms.register) {
    found
  } else {
    none
  }
}

fn switched(register: Register, move: [Size]) -> Register {
  choosing(register, it => it.precaution.is_taken != move.has(it.id))
}

fn subsets(ids: [Size]) -> List<Move> {
  var found: List<Move> = [[]]
  for id in ids { found = found + found.map(it => it + [id]) }
  found
}

fn ones_and_swaps(ids: [Size], from: Register) -> List<Move> {
  taken = ids.filter(id => is_taken(from, id))
  untaken = ids.filter(id => not is_taken(from, id))
  ids.map(id => [id]) + taken.flat_map(one => untaken.map(other => [one, other]))
}

fn is_taken(register: Register, id: Size) -> Bool {
  register.risks.any(it => it.id == id and it.precaution.is_taken)
}
