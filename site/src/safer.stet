// Compares two registers that have the same risks, one of them with lower chances or costs.
import ./odds { Chance, Group, Threat, is_enough }
import ./register { Register, total_cost }
import ./rounding { Rounding }

part proofs/safer

pub spec fn is_no_worse(safer: Threat, riskier: Threat) -> Bool {
  safer.cause == riskier.cause and safer.chance <= riskier.chance and safer.cost <= riskier.cost
}

pub spec fn is_as_safe(safer: Register, riskier: Register) -> Bool {
  safer.cause_chances == riskier.cause_chances
    and safer.risks.size == riskier.risks.size
    and every at, risk in safer.risks { is_no_worse(risk.threat(), riskier.risks[at].threat()) }
}

pub proof fn it_needs_no_more(
  safer: Register,
  riskier: Register,
  confidence: Chance,
  lower: Size,
  higher: Size,
) {
  claim if is_as_safe(safer, riskier)
      and safer.needs(lower, confidence)
      and riskier.needs(higher, confidence) {
    lower <= higher
  } by {
    prove every these: List<Group> {
      every those: List<Group> {
        if safer.is_grouped_as(these)
            and riskier.is_grouped_as(those)
            and is_enough(those, higher, confidence) {
          is_enough(these, higher, confidence)
        }
      }
    } by {
      enough_stays_enough(safer, riskier, these, those, higher, confidence)
    }
  }
}

pub proof fn it_asks_for_no_more(
  safer: Register,
  riskier: Register,
  confidence: Chance,
  rounding: Rounding,
  lower: Size,
  higher: Size,
) {
  claim if is_as_safe(safer, riskier)
      and total_cost(safer.risks) == total_cost(riskier.risks)
      and safer.asks_for(lower, confidence, rounding)
      and riskier.asks_for(higher, confidence, rounding) {
    lower <= higher
  } by {
    prove every one: Size {
      every other: Size {
        if is_as_safe(safer, riskier)
            and safer.needs(one, confidence)
            and riskier.needs(other, confidence) {
          one <= other
        }
      }
    } by {
      it_needs_no_more(safer, riskier, confidence, one, other)
    }
  }
}
