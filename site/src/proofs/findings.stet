// Equal registers may hold their causes' chances in different orders, which changes no figure.
part of findings

import ../precautions { toggled, with_none_taken }

proof fn equal_registers_have_equal_groups(a: Register, b: Register) {
  claim if a == b { identical(a.groups(), b.groups()) } by {
    prove every cause: Text { a.chance_of(cause) == b.chance_of(cause) }
  }
}

proof fn equal_registers_have_equal_bare_groups(a: Register, b: Register) {
  claim if a == b {
    identical(with_none_taken(a).groups(), with_none_taken(b).groups())
  } by {
    equal_registers_have_equal_groups(with_none_taken(a), with_none_taken(b))
  }
}

proof fn equal_registers_toggle_alike(a: Register, b: Register, id: Size) {
  claim if a == b { identical(toggled(a, id).groups(), toggled(b, id).groups()) } by {
    equal_registers_have_equal_groups(toggled(a, id), toggled(b, id))
  }
}
