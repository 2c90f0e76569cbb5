// Equal registers may hold their causes' chances in different orders, which changes no figure.
part of findings

import ../odds { Group }
import ../precautions { toggled, with_every_one_dropped }

proof fn equal_registers_have_equal_groups(a: Register, b: Register) {
  claim if a == b { identical(a.groups(), b.groups()) } by {
    prove every cause: Text { a.chance_of(cause) == b.chance_of(cause) }
  }
}

proof fn equal_registers_ask_alike(
  a: Register,
  b: Register,
  confidence: Chance,
  rounding: Rounding,
) {
  claim if a == b {
    every amount: Int { a.needs(amount, confidence) == b.needs(amount, confidence) }
  }

  claim if a == b {
    every amount: Int {
      a.asks_for(amount, confidence, rounding) == b.asks_for(amount, confidence, rounding)
    }
  }

  if a == b {
    prove every cause: Text { a.chance_of(cause) == b.chance_of(cause) }
  }
}

proof fn equal_registers_have_equal_bare_groups(a: Register, b: Register) {
  claim if a == b {
    identical(with_every_one_dropped(a).groups(), with_every_one_dropped(b).groups())
  } by {
    equal_registers_have_equal_groups(with_every_one_dropped(a), with_every_one_dropped(b))
  }
}

proof fn equal_registers_ask_alike_when_bare(
  a: Register,
  b: Register,
  amount: Int,
  confidence: Chance,
  rounding: Rounding,
) {
  claim if a == b {
    with_every_one_dropped(a).asks_for(amount, confidence, rounding)
      == with_every_one_dropped(b).asks_for(amount, confidence, rounding)
  } by {
    equal_registers_ask_alike(
      with_every_one_dropped(a),
      with_every_one_dropped(b),
      confidence,
      rounding,
    )
  }
}

proof fn equal_registers_toggle_alike(
  a: Register,
  b: Register,
  id: Size,
  confidence: Chance,
  rounding: Rounding,
) {
  claim if a == b {
    every amount: Int {
      toggled(a, id).asks_for(amount, confidence, rounding)
        == toggled(b, id).asks_for(amount, confidence, rounding)
    }
  } by {
    equal_registers_ask_alike(toggled(a, id), toggled(b, id), confidence, rounding)
  }
}
