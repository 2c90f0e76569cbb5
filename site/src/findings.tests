import ./example { example }

test "figures stop being current when the register or the confidence changes" {
  found = Findings(example(), 900)
  cuts = Cuts(found).with_one_for(1)
  expect found.are_current(example(), 900) and cuts.current(example(), 900).has(1)

  var register = example(), confidence: Chance = 900
  match each("precaution", "cause", "confidence") {
    "precaution" => register = toggled(register, 9)
    "cause" => register.cause_chances["Wet winter"] = 301
    else => confidence = 901
  }

  expect not found.are_current(register, confidence)
    and cuts.current(register, confidence).is_empty()
}
