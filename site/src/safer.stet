// Compares two registers that have the same risks, one of them with lower chances or costs.
import ./odds { Chance, Threat }
import ./register { Register }

part proofs/safer

pub spec fn is_no_worse(safer: Threat, riskier: Threat) -> Bool {
  safer.cause == riskier.cause and safer.chance <= riskier.chance and safer.cost <= riskier.cost
}

pub spec fn is_as_safe(safer: Register, riskier: Register) -> Bool {
  safer.cause_chances == riskier.cause_chances
    and safer.risks.size == riskier.risks.size
    and every at, risk in safer.risks { is_no_worse(risk.threat(), riskier.risks[at].threat()) }
}

pub proof fn it_needs_no_more_reserve(safer: Register, riskier: Register, confidence: Chance) {
  require is_as_safe(safer, riskier)
  claim if safer.reserve(confidence) returns lower and riskier.reserve(confidence) returns higher {
    lower <= higher
  } by {
    enough_stays_enough(
      safer,
      riskier,
      safer.groups(),
      riskier.groups(),
      riskier.reserve(confidence),
      confidence,
    )
  }
}
