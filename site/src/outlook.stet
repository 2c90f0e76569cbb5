// Keeps the forecast up to date with the register.
import worker
import ./forecast { Forecast, reserve_cut, work_out }
import ./register { Register, total_cost }
import ./store

// This many steps take a few milliseconds, which is too little to send to a worker.
const quick_steps = 2_000_000

pub var latest: Forecast? = none

// How far each precaution cuts the reserve, by its risk's id. They arrive one at a time.
pub var cuts = Map<Size, Int>()

// This is false while the latest forecast is still that of an earlier register or confidence.
pub live is_current = @latest is some(found)
  and found.register == store.register
  and found.confidence == store.confidence

task follow_register {
  restart on store.register, store.confidence

  (register, confidence) = (store.register, store.confidence)
  is_slow = steps(register) > quick_steps
  @cuts.clear()

  // Each restart ends a worker, so let a drag of the slider settle first.
  if is_slow { await sleep(50ms) }

  // The page does the work itself if that's quick, or if no worker can be started.
  from_worker = if is_slow { await worker.run(() => work_out(register, confidence)) } else { none }
  found = from_worker else work_out(register, confidence)
  reserve = found.reserve
  @latest = found

  for risk in register.risks.filter(it => not it.precaution.is_blank()) {
    cut = if is_slow {
      await worker.run(() => reserve_cut(register, confidence, reserve, risk))
    } else {
      none
    }

    @cuts[risk.id] = cut else reserve_cut(register, confidence, reserve, risk)
  }
}

// Each risk is a pass over all the totals, and each precaution takes all of those passes again.
fn steps(register: Register) -> Int { register.risks.size.pow(2) * total_cost(register.risks) }
