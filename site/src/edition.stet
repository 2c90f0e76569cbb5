// Tells a row from any that has since taken its place, which an id or a name can't. Registers have
// those in common, and a new risk may get a removed one's id. These are counts and not events,
// since a tab may hear of many changes at once.
import json { Json }
import ./register { Register }

// `replacements` counts each time that another register is opened, by any tab, and each Undo or
// Redo of that. `removals` says how often a risk with each id has gone, since the last replacement.
pub data Edition { replacements: Size = 0, removals: Map<Size, Size> = Map() }

pub Edition is Json

pub fn Edition.after_replacement(self) -> Edition { Edition { replacements: @replacements + 1 } }

pub fn Edition.after_change(self, before: Register, after: Register) -> Edition {
  var removals = @removals
  for was in before.risks {
    if not after.risks.any(it => it.id == was.id) { removals.get_or_insert(was.id, 0) += 1 }
  }

  Edition { ..self, removals }
}

pub fn Edition.key_of_risk(self, id: Size) -> Text {
  "{@replacements} {@removals.get(id) else 0} {id}"
}

pub fn Edition.key_of_cause(self, name: Str) -> Text { "{@replacements} {name}" }

// Whether the ids and names in `register`, which is this edition's, mean what they did in
// `earlier`.
pub fn Edition.continues(self, earlier: Edition, register: Register) -> Bool {
  @replacements == earlier.replacements
    and register.risks.all(it => @key_of_risk(it.id) == earlier.key_of_risk(it.id))
}
