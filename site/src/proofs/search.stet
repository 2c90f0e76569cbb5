// Shows that a choice which has been weighed stands for every register that equals it, and that the
// moves leave no choice out.
part of search

import ../averages { part_of_average }
import ../safer

// Equal registers may hold their causes' chances in different orders, which changes no score.
proof fn equal_choices_score_alike(terms: Terms, found: Choice, other: Register) {
  require found.figures.are_true_of(found.register, terms.confidence, terms.rounding)
  claim if other == found.register { terms.is_no_better(other, found) } by {
    prove every cause: Text { other.chance_of(cause) == found.register.chance_of(cause) }
    sum_same(
      other.risks,
      it => part_of_average(other, it.threat()),
      it => part_of_average(found.register, it.threat()),
    )
    prove safer.is_as_safe(found.register, other)
    prove every reserve: Size {
      not other.asks_for(reserve, terms.confidence, terms.rounding)
        or found.figures.reserve <= reserve
    } by {
      safer.it_asks_for_no_more(
        found.register, other, terms.confidence, terms.rounding, found.figures.reserve, reserve,
      )
    }
  }
}

proof fn a_choice_is_reached(other: Register, from: Register, ids: [Size], moves: [Move]) {
  require every risk in from.risks { not is_open(risk) or ids.has(risk.id) }
  require every wanted: List<Size> { moves.has(ids.filter(id => wanted.has(id))) }
  claim not is_choice(other, from) or is_reached(other, from, moves, 0)

  if is_choice(other, from) {
    ids_differ(from)
    changed = from.risks.filter(it => not other.risks.has(it)).map(it => it.id)
    prove every at, was in from.risks { other.risks.has(was) == (other.risks[at] == was) }
    prove every at, was in from.risks { changed.has(was.id) == (other.risks[at] != was) }
    move = ids.filter(id => changed.has(id))
    prove is_switched(other, from, move)
  }
}

proof fn ids_differ(register: Register) {
  claim every at, one in register.risks {
    every place, two in register.risks { at == place or one.id != two.id }
  }
}

proof fn a_neighbor_is_reached(other: Register, from: Register, moves: [Move]) {
  require every one in from.risks { not is_open(one) or moves.has([one.id]) }
  require every one in from.risks {
    every two in from.risks {
      if is_open(one) and is_open(two) and one.precaution.is_taken and not two.precaution.is_taken {
        moves.has([one.id, two.id])
      }
    }
  }

  claim not is_next_to(other, from) or is_reached(other, from, moves, 0)

  ids_differ(from)
  prove every first, one in from.risks {
    every second, two in from.risks {
      if is_choice(other, from) and every at, was in from.risks {
        (other.risks[at] != was) == (at == first or at == second)
      } {
        is_open(one)
          and is_open(two)
          and is_switched(other, from, if first == second { [one.id] } else { [one.id, two.id] })
      }
    }
  }
}
