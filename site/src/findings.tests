import ./example { example }

test "figures stop being current when the register, the confidence or the rounding changes" {
  found = Findings(example(), 900, :exact)
  cuts = Cuts(found).with_one_for(1)
  expect found.are_current(example(), 900, :exact) and cuts.current(example(), 900, :exact).has(1)

  var register = example(), confidence: Chance = 900, rounding = Rounding.exact
  match each("precaution", "cause", "rounding", "confidence") {
    "precaution" => register = toggled(register, 9)
    "cause" => register.cause_chances["Wet winter"] = 301
    "rounding" => rounding = :ten
    else => confidence = 901
  }

  expect not found.are_current(register, confidence, rounding)
    and cuts.current(register, confidence, rounding).is_empty()
}
