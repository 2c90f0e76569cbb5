import ./sample_rows { risk_of }

const fenced = risk_of(7, 30, 80, cause: "Storm", precaution: Precaution {
  name: "Fence",
  price: 5,
  chance_after: 25,
  cost_after: 40,
  is_taken: true,
})

test "a risk comes back from its cells unchanged" {
  expect Entry.of_risk(fenced).to_risk(7, true, false) == fenced
  expect Entry.of_risk(Risk { id: 1 }).to_risk(1, false, false) == Risk { id: 1 }
}

test "a precaution that has been cleared is no longer taken" {
  expect not Entry.of_risk(risk_of(7, 30, 80)).to_risk(7, true, false).precaution.is_taken
}

test "nor can it be decided" {
  expect not Entry.of_risk(risk_of(7, 30, 80)).to_risk(7, false, true).precaution.is_decided
}
