// A register as the browser keeps it. That text may have been written by hand, so it can spell one
// cause in several ways.
import json { Json }
import ./edition { Edition }
import ./odds { Chance }
import ./register { Register, all_typed_costs, has_unique_ids, max_risks }
import ./risk { Risk, max_amount }
import ./spelling { cause_key, respelled, spells_causes_one_way }

pub data SavedRegister {
  risks: List<Risk> = [],
  cause_chances: Map<Text, Chance> = Map(),
  edition: Edition = Edition {},
} where risks.size <= max_risks and all_typed_costs(risks) <= max_amount and has_unique_ids(risks)

pub SavedRegister is Json

pub fn SavedRegister.new(register: Register, edition: Edition = Edition {}) -> SavedRegister {
  claim if result.restored() returns restored { identical(restored, register) }

  SavedRegister { risks: register.risks, cause_chances: register.cause_chances, edition }
}

pub fn SavedRegister.restored(self) -> Register {
  if spells_causes_one_way(@risks) {
    return Register { risks: @risks, cause_chances: @cause_chances }
  }

  risks = respelled(@risks, [])
  var cause_chances = Map<Text, Chance>()
  for risk in risks {
    if @agreed_chance(risk.cause) is some(chance) { cause_chances[risk.cause] = chance }
  }

  Register { risks, cause_chances }
}

// If a cause's spellings disagree on its chance, it has none. The page then asks for one.
fn SavedRegister.agreed_chance(self, cause: Str) -> Chance? {
  key = cause_key(cause)
  var agreed: Chance? = none
  for spelling, chance in @cause_chances {
    if cause_key(spelling) != key { continue }
    if agreed is not none and agreed != chance { return none }
    agreed = chance
  }

  agreed
}
