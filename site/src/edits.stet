// The changes that can be made to a register. One that's refused changes nothing.
import ./figures { money }
import ./spelling { cause_key, differ_only_in_spelling, respelled }
import ./odds { Chance, certain }
import ./register { Register, all_typed_costs, max_risks }
import ./risk { Risk, max_amount }

pub data Refusal { reason: Text }

pub fn next_id(register: Register) -> Size { (register.risks.map(it => it.id).max() else 0) + 1 }

pub fn with_new_risk(register: Register) -> Register {
  with_risks(register, register.risks + [Risk { id: next_id(register) }])
}

pub fn without_risk(register: Register, id: Size) -> Register {
  with_risks(register, register.risks.filter(it => it.id != id))
}

pub fn with_changed_risks(register: Register, changed: [Risk]) -> Register {
  with_changed_and_added(register, changed, [])
}

// This is one change, so the limits are those of the result, and a cause that moves from a changed
// risk to an added one keeps its chance.
pub fn with_changed_and_added(register: Register, changed: [Risk], added: [Risk]) -> Register {
  spec count = register.risks.size
  spec costs =
    changed_rows(register, changed).sum(it => it.cost else 0) + added.sum(it => it.cost else 0)
  claim fails == (count + added.size > max_risks or costs > max_amount)
  claim if succeeds { result.risks.size == count + added.size }

  // A row that isn't changed stays exactly as it was.
  claim if succeeds {
    every at, was in register.risks {
      changed.any(it => it.id == was.id) or result.risks[at] == was
    }
  }

  // The added risks come last, in order.
  claim if succeeds {
    every at, new in added {
      now = result.risks[count + at]
      now == Risk { ..new, id: now.id, cause: now.cause }
        and cause_key(now.cause) == cause_key(new.cause)
    }
  }

  numbered = List.filled_by(added.size, at => Risk { ..added[at], id: next_id(register) + at })
  prove numbered.map(it => it.cost else 0) == added.map(it => it.cost else 0)
  prove numbered.sum(it => it.cost else 0) == added.sum(it => it.cost else 0)
  with_risks(register, changed_rows(register, changed) + numbered)
}

fn changed_rows(register: Register, changed: [Risk]) -> List<Risk> {
  register.risks.map(was => changed.first_where(it => it.id == was.id) else was)
}

// Gives the register these risks, unless they'd pass a limit. A known cause that's spelled another
// way, as spelling.stet judges that, takes its earlier spelling, since otherwise its risks would
// quietly become independent. A cause is forgotten once no risk names it.
pub fn with_risks(register: Register, risks: [Risk]) -> Register {
  claim fails == (risks.size > max_risks or all_typed_costs(risks) > max_amount)
  claim if succeeds { differ_only_in_spelling(result.risks, risks) }

  // A risk that names a known cause, in any spelling, joins it and gets its chance.
  claim if succeeds {
    every now in result.risks {
      every was in register.risks {
        if cause_key(now.cause) returns key
            and cause_key(was.cause) returns known
            and key == known {
          now.cause == was.cause and result.chance_of(now.cause) == register.chance_of(was.cause)
        }
      }
    }
  }

  // A new cause has no chance until it's given one.
  claim if succeeds {
    every cause, _ in result.cause_chances { register.risks.any(it => it.cause == cause) }
  }

  // A risk that names no cause is never given one.
  claim if succeeds {
    every at, risk in risks { risk.cause != "" or result.risks[at].cause == "" }
  }

  if risks.size > max_risks {
    fail Refusal { reason: "A register holds up to {max_risks} risks." }
  }

  if all_typed_costs(risks) > max_amount {
    fail Refusal {
      reason: "The costs can add up to {money(max_amount)} at most. They're in thousands.",
    }
  }

  merged = respelled(risks, register.risks)
  var cause_chances = register.cause_chances
  cause_chances.retain((cause, _) => register.risks.any(it => it.cause == cause))
  cause_chances.retain((cause, _) => merged.any(it => it.cause == cause))
  Register { risks: merged, cause_chances }
}

// Each cause, in the order in which they're first named.
pub fn causes(risks: [Risk]) -> List<Text> {
  risks.group_by(it => it.cause).keys().filter(cause => not cause.is_empty())
}

pub fn with_cause_chance(take register: Register, cause: Str, chance: Chance?) -> Register {
  claim if cause != "" { result.chance_of(cause) == (chance else certain) }
  claim every other: Text {
    other == cause or result.chance_of(other) == (old register).chance_of(other)
  }

  claim identical(result.risks, (old register).risks)

  if chance is some(typed) {
    register.cause_chances[cause] = typed
  } else {
    _ = register.cause_chances.swap_remove(cause)
  }

  register
}

pub fn with_cause_renamed(register: Register, from: Str, to: Str) -> Register {
  // It's refused only for no name, or for another cause's.
  claim if fails and to != "" {
    any risk in register.risks {
      risk.cause != from and cause_key(risk.cause) == cause_key(to)
    }
  }

  // The cause keeps its risks and its chance, and so does every other.
  claim if succeeds and from != "" {
    result.risks.size == register.risks.size and every at, was in register.risks {
      result.risks[at] == Risk { ..was, cause: if was.cause == from { to } else { was.cause } }
        and result.chance_of(result.risks[at].cause) == register.chance_of(was.cause)
    }
  }

  if to.is_empty() {
    fail Refusal { reason: "A cause needs a name. To remove it, clear it from its risks." }
  }

  if causes(register.risks).any(it => it != from and cause_key(it) == cause_key(to)) {
    fail Refusal { reason: "There's already a cause called “{to}”." }
  }

  risks = register.risks.map(it => if it.cause == from { Risk { ..it, cause: to } } else { it })
  renamed = with_cause_chance(Register { ..register, risks }, from, none)
  with_cause_chance(renamed, to, register.cause_chances.get(from))
}
