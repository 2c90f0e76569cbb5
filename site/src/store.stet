// What the person has entered, which is kept in this browser.
import json
import router
import storage
import extra/undo
import widgets/toasts
import ./choices { Terms }
import ./edition { Edition }
import ./edits { Refusal }
import ./example { example }
import ./kept { are_same, needs_keeping, with_replaced }
import ./odds { Chance, Money }
import ./plan { Plan }
import ./register { Register }
import ./rounding { Rounding }
import ./saved_register { SavedRegister }

const usual_confidence: Chance = 900
const kept_key = "kept"

// Undoing or redoing a replacement is a replacement too, so the history notes which steps were.
// The edition can't say, since it counts those as well, and so never goes back.
data Version { register: Register, came_by_replacement: Bool }

var history = undo.History<Version>.new(max_steps: 200)
var came_by_replacement = false

// After another tab's change, Undo would erase that tab's work.
live saved = storage.slot("register", SavedRegister(example()), on.outside_change: @history.clear())
live saved_confidence = storage.slot<Chance>("confidence", usual_confidence)
live saved_rounding = storage.slot("rounding", Rounding.exact)
live saved_budget = storage.slot<Money?>("budget", none)
live saved_kept = storage.slot<List<SavedRegister>>(kept_key, [])

pub live register = @saved.value.restored()
pub live edition = @saved.value.edition
pub live confidence = @saved_confidence.value
pub live rounding = @saved_rounding.value
pub live budget = @saved_budget.value

pub live terms = Terms {
  register: @register,
  confidence: @confidence,
  rounding: @rounding,
  budget: @budget,
}

pub live kept_registers = @saved_kept.value.map(it => it.restored())
pub live is_unreadable = @saved.is_unreadable
pub live can_undo = @history.can_undo()
pub live can_redo = @history.can_redo()

task guard_unsaved_changes {
  run while @saved.has_failed

  await router.ask_before_leaving("Leave without your changes, which couldn't be saved?")
}

pub fn set_confidence(chosen: Chance) { @saved_confidence.set(chosen) }

pub fn set_rounding(chosen: Rounding) { @saved_rounding.set(chosen) }

pub fn set_budget(chosen: Money?) { @saved_budget.set(chosen) }

// Every change within the register comes through here. If it's refused, this says why and returns
// false.
pub fn change(make: fn(Register) -> Register fails Refusal) -> ignorable Bool {
  shown = copy @edition
  @saved.read_again()
  if not @edition.continues(shown, @register) {
    explain("Nothing was changed, since another tab has just replaced what was shown here.")
    return false
  }

  next = make(@register) catch refusal {
    explain(refusal.reason)
    return false
  }

  step_to(next, is_replacement: false)
  true
}

// Keeps the register before it's replaced, and returns false if that would lose it. `chosen` is the
// kept one that's to take its place, if one is.
pub fn keep_register(chosen: read Register?) -> Bool {
  @saved.read_again()
  if not needs_keeping(@register) { return true }
  @saved_kept.read_again()
  listed = with_replaced(@kept_registers, @register, chosen).map(it => SavedRegister(it))

  // If the slot's own save failed, it would go on listing a register that wasn't kept.
  _ = Storage.set(:local, kept_key, json.encode(listed))
  @saved_kept.read_again()
  @kept_registers.any(it => are_same(it, @register))
}

// views/replacing.stet calls this, once it has tried `keep_register`.
pub fn replace_register(next: Register) {
  @saved.read_again()
  step_to(next, is_replacement: true)
}

// Undo gets no step if the register stays as it is. A replacement still ends any edit then.
fn step_to(next: Register, is_replacement: Bool) {
  if next != @register {
    @history.record(present_version())
    @came_by_replacement = is_replacement
  }

  save(next, is_replacement)
}

fn save(next: Register, is_replacement: Bool) {
  next_edition = if is_replacement {
    @edition.after_replacement()
  } else {
    @edition.after_change(@register, next)
  }

  @saved.set(SavedRegister(next, edition: next_edition))
}

// It's judged by what's saved, since another tab's change may not have been heard of yet.
pub fn take_plan(plan: Plan) -> Bool {
  @saved_confidence.read_again()
  @saved_rounding.read_again()
  @saved_budget.read_again()
  change(register => plan.applied_to(Terms { ..@terms, register }))
}

pub fn explain(problem: Str) { toasts.show(problem, kind: :error, duration: 10s) }

pub fn undo_change() {
  var earlier = present_version()
  if @history.undo(edit earlier) { return_to(earlier, is_replacement: @came_by_replacement) }
}

pub fn redo_change() {
  var later = present_version()
  if @history.redo(edit later) { return_to(later, is_replacement: later.came_by_replacement) }
}

fn present_version() -> Version {
  Version { register: @register, came_by_replacement: @came_by_replacement }
}

fn return_to(version: Version, is_replacement: Bool) {
  save(version.register, is_replacement)
  @came_by_replacement = version.came_by_replacement
}
