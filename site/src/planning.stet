// Runs the search for a plan, and withdraws what it found once that's out of date.
import worker
import ./choices { Terms }
import ./plan { Plan }
import ./search { Search }
import ./store

pub data Progress { tried: Size, count: Size, round: Size?, lowest_sum: Int }

// A search has no progress until it has weighed its first choices.
pub type Stage =
  | idle
  | searching(Progress?)
  | found(Plan)
  | over_budget(excess: Int)
  | cancelled
  | withdrawn

pub var stage = Stage.idle

// The terms of the search that's running, or whose answer shows.
var asked: Terms? = none

pub action find_plan() {
  skip if running

  terms = store.terms
  @asked = terms
  if terms.excess() is some(excess) {
    @stage = :over_budget(excess)
    return
  }

  // The page does the work itself if no worker can be started.
  @stage = :searching(none)
  var search = (await worker.run(() => Search(terms))) else Search(terms)
  while not search.is_done() {
    @stage = :searching(progress_of(search))
    from_worker = await worker.run(() => search.advanced())
    if from_worker is none { await sleep(20ms) }
    search = from_worker else search.advanced()
  }

  @stage = :found(Plan(search))
}

fn progress_of(search: Search) -> Progress {
  Progress {
    tried: search.tried,
    count: search.moves.size,
    round: if search.tries_all { none } else { search.round },
    lowest_sum: search.best.figures.sum(),
  }
}

task follow_terms {
  restart on store.terms

  if @asked is some(terms) and terms != store.terms { end(:withdrawn) }
}

pub fn cancel() { end(:cancelled) }

// Returns false if another tab has only just put the plan out of date.
pub fn take_plan(plan: Plan) -> Bool {
  is_taken = store.take_plan(plan)
  end(if is_taken { :idle } else { :withdrawn })
  is_taken
}

fn end(next: Stage) {
  find_plan.stop()
  @asked = none
  @stage = next
}
