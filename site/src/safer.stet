// Compares two registers that have the same risks, one of them with lower chances or costs.
import ./losses { is_reserve }
import ./odds { Chance, Threat }
import ./register { Register }

part proofs/safer

pub spec fn is_no_worse(safer: Threat, riskier: Threat) -> Bool {
  safer.cause == riskier.cause and safer.chance <= riskier.chance and safer.cost <= riskier.cost
}

pub spec fn is_as_safe(safer: Register, riskier: Register) -> Bool {
  safer.cause_chances == riskier.cause_chances
    and safer.risks.size == riskier.risks.size
    and every at, risk in safer.risks { is_no_worse(risk.threat(), riskier.risks[at].threat()) }
}

pub proof fn it_needs_no_more(
  safer: Register,
  riskier: Register,
  confidence: Chance,
  lower: Size,
  higher: Size,
) {
  claim if safer.groups() returns these
      and riskier.groups() returns those
      and is_as_safe(safer, riskier)
      and is_reserve(lower, these, confidence)
      and is_reserve(higher, those, confidence) {
    lower <= higher
  } by {
    enough_stays_enough(safer, riskier, safer.groups(), riskier.groups(), higher, confidence)
  }
}
