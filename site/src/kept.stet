// The registers that are kept after New or Import has replaced them, newest first.
import ./example { is_example }
import ./register { Register }
import ./risk { Risk }

const max_recent = 5

pub fn needs_keeping(register: Register) -> Bool {
  not register.risks.is_empty() and not is_example(register)
}

// A row's id is never shown, so it can't tell two registers apart.
pub fn are_same(one: Register, other: Register) -> Bool {
  one.cause_chances == other.cause_chances
    and one.risks.size == other.risks.size
    and one.risks.map(it => Risk { ..it, id: 0 }) == other.risks.map(it => Risk { ..it, id: 0 })
}

// `chosen` is the kept register that's being opened, if one is. It stays listed even if it's the
// oldest, and then it makes a sixth, since to push another out would lose that one for good.
pub fn with_replaced(
  kept: [Register],
  replaced: Register,
  chosen: read Register?,
) -> List<Register> {
  spec rest = kept.filter(it => not are_same(it, replaced))
  claim result.size >= 1 and identical(result[0], replaced)

  // The next four are the newest of the rest, as they were.
  claim every at in 0..min(4, rest.size) {
    at + 1 < result.size and identical(result[at + 1], rest[at])
  }

  // It isn't listed twice, and nothing is made up.
  claim every it in result[1..] { kept.has(it) and not are_same(it, replaced) }

  // An older one stays just if it's the chosen one.
  claim if chosen is none { result.size <= 5 }
  claim if chosen is some(opened) {
    (every it in rest { not are_same(it, opened) or result.has(it) })
      and every at in 5..result.size { are_same(result[at], opened) }
  }

  others = kept.filter(it => not are_same(it, replaced))
  room = min(max_recent - 1, others.size)
  spared = others[room..].filter(it => chosen is some(opened) and are_same(it, opened))
  [replaced] + others[..room] + spared
}
