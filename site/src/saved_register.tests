import json
import ./edits
import ./sample_rows { risk_of }

fn saved_with(first: Str, second: Str, chances: [(Text, Chance)]) -> SavedRegister {
  SavedRegister {
    risks: [risk_of(1, 100, 30, cause: first), risk_of(2, 100, 50, cause: second)],
    cause_chances: Map.of(chances, it => it),
  }
}

test "two saved spellings are one cause, with the chance that either has" {
  chances: List<(Text, Chance)> =
    each([("Storm", 100)], [("STORM ", 100)], [("Storm", 100), ("STORM ", 100)])
  register = saved_with("Storm", "STORM ", chances).restored()
  expect SavedRegister(register) == saved_with("Storm", "Storm", [("Storm", 100)])
  expect register.reserve(900) == 0 and register.reserve(950) == 80
}

test "if they disagree on its chance, it has none" {
  register = saved_with("Storm", "storm", [("Storm", 100), ("storm", 300)]).restored()
  expect SavedRegister(register) == saved_with("Storm", "Storm", [])
}

test "a saved cause that's only spaces doesn't spread to the risks that have none" {
  expect SavedRegister(saved_with(" ", "", []).restored()) == saved_with("", "", [])
}

test "nor does it spread to a risk that's added later" {
  register = saved_with("\u{200b}", "\u{200b}", [("\u{200b}", 50)]).restored()
  added = edits.with_risks(register, register.risks + [risk_of(3, 100, 500)])
  expect added.risks[2].cause == "" and added.reserve(900) >= 500
}

test "an older save has no marks, and is of the first edition" {
  saved =
    json.decode<SavedRegister>(`{"risks":[{"id":1,"precaution":{"price":5,"is_taken":true}}]}`)
  expect saved.restored().risks[0].precaution == risk.Precaution { price: 5, is_taken: true }
  expect saved.edition == Edition {}
}
