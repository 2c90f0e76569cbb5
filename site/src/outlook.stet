// Keeps the forecast up to date with the register.
import worker
import ./findings { Cuts, Findings }
import ./register { Register, all_typed_costs }
import ./store

// This many steps take a few milliseconds, which is too little to send to a worker.
const quick_steps = 2_000_000

pub var latest: Findings? = none
var latest_cuts: Cuts? = none

// This is false while the latest forecast is still that of an earlier register, confidence or
// rounding.
pub live is_current =
  @latest is some(found) and found.are_current(store.register, store.confidence, store.rounding)

// How far each precaution cuts the reserve, by its risk's id. They arrive one at a time.
pub live cuts = @latest_cuts?.current(store.register, store.confidence, store.rounding) else Map()

task follow_register {
  restart on store.register, store.confidence, store.rounding

  (register, confidence, rounding) = (store.register, store.confidence, store.rounding)
  is_slow = steps(register) > quick_steps

  // Each restart ends a worker, so let a drag of the slider settle first.
  if is_slow { await sleep(50ms) }

  // The page does the work itself if that's quick, or if no worker can be started.
  from_worker = if is_slow {
    await worker.run(() => Findings(register, confidence, rounding))
  } else {
    none
  }

  found = from_worker else Findings(register, confidence, rounding)
  var so_far = Cuts(found)
  @latest = found

  for risk in register.risks.filter(it => not it.precaution.is_blank()) {
    more = if is_slow { await worker.run(() => so_far.with_one_for(risk.id)) } else { none }
    so_far = more else so_far.with_one_for(risk.id)
    @latest_cuts = so_far
  }
}

// Each risk is a pass over all the totals, and each precaution takes all of those passes again.
fn steps(register: Register) -> Int { register.risks.size.pow(2) * all_typed_costs(register.risks) }
