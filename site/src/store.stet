// What the person has entered, which is kept in this browser.
import storage
import widgets/toasts
import ./edits { Refusal }
import ./example { example }
import ./odds { Chance }
import ./register { Register }

const usual_confidence: Chance = 900

live saved = storage.slot("register", example)
live saved_confidence = storage.slot<Chance>("confidence", usual_confidence)

pub live register = @saved.value
pub live confidence = @saved_confidence.value

pub fn set_confidence(chosen: Chance) { @saved_confidence.set(chosen) }

// Every change to the register comes through here. If it's refused, this says why and returns
// false.
pub fn change(make: fn(Register) -> Register fails Refusal) -> ignorable Bool {
  @saved.read_again()
  next = make(@register) catch refusal {
    toasts.show(refusal.reason, kind: :error, duration: 10s)
    return false
  }

  @saved.set(next)
  true
}
