// Compares two registers that have the same risks, one of them with lower chances or costs, or
// without one that's left out.
import ./odds { Chance, Group, Threat, is_enough }
import ./register { Register }
import ./rounding { Rounding }

part proofs/left_out
part proofs/safer

pub spec fn is_no_worse(safer: Threat, riskier: Threat) -> Bool {
  safer.cause == riskier.cause and safer.chance <= riskier.chance and safer.cost <= riskier.cost
}

pub spec fn is_as_safe(safer: Register, riskier: Register) -> Bool {
  safer.cause_chances == riskier.cause_chances
    and safer.risks.size == riskier.risks.size
    and every at, risk in safer.risks { is_no_worse(risk.threat(), riskier.risks[at].threat()) }
}

pub proof fn it_needs_no_more(
  safer: Register,
  riskier: Register,
  confidence: Chance,
  lower: Size,
  higher: Size,
) {
  claim if is_as_safe(safer, riskier)
      and safer.needs(lower, confidence)
      and riskier.needs(higher, confidence) {
    lower <= higher
  } by {
    prove every these: List<Group> {
      every those: List<Group> {
        if safer.is_grouped_as(these)
            and riskier.is_grouped_as(those)
            and is_enough(those, higher, confidence) {
          is_enough(these, higher, confidence)
        }
      }
    } by {
      enough_stays_enough(safer, riskier, these, those, higher, confidence)
    }
  }
}

pub proof fn it_asks_for_no_more(
  safer: Register,
  riskier: Register,
  confidence: Chance,
  rounding: Rounding,
  lower: Size,
  higher: Size,
) {
  claim if is_as_safe(safer, riskier)
      and safer.costs_before_precautions() == riskier.costs_before_precautions()
      and safer.asks_for(lower, confidence, rounding)
      and riskier.asks_for(higher, confidence, rounding) {
    lower <= higher
  } by {
    prove every one: Size {
      every other: Size {
        if is_as_safe(safer, riskier)
            and safer.needs(one, confidence)
            and riskier.needs(other, confidence) {
          one <= other
        }
      }
    } by {
      it_needs_no_more(safer, riskier, confidence, one, other)
    }
  }
}

// The risk's cause may have been forgotten with it, so only the others' have to keep their chances.
pub spec fn lacks_a_left_out_risk(without_it: Register, with_it: Register, at: Int) -> Bool {
  0 <= at < with_it.risks.size
    and (with_it.risks[at].chance is none or with_it.risks[at].cost is none)
    and without_it.risks == with_it.risks.without(at)
    and every risk in without_it.risks {
      without_it.chance_of(risk.cause) == with_it.chance_of(risk.cause)
    }
}

pub proof fn it_needs_the_same(
  with_it: Register,
  without_it: Register,
  at: Int,
  confidence: Chance,
) {
  require lacks_a_left_out_risk(without_it, with_it, at)
  claim if with_it.reserve(confidence) returns first
      and without_it.reserve(confidence) returns second {
    first == second
  } by {
    (more, fewer) = (with_it.groups(), without_it.groups())
    lower = min(with_it.reserve(confidence), without_it.reserve(confidence))
    the_groups_pair_up(with_it, without_it, at, more, fewer)
    paired_groups_add_dice(more, fewer, with_it.risks[at].threat(), lower)
    the_same_amounts_are_enough(more, fewer, lower, confidence)
  }
}
