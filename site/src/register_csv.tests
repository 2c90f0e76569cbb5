import ./csv_files { refusal_of, register_in }
import ./example { example }
import ./saved_register { SavedRegister }
import ./slow_register { DrawnRegister }

test "a register reads back as it was written" {
  var register = example()
  register.risks[0].name = each("Plain", "=SUM(A1)", "'Tis \"wet\", très", "")
  register.risks[1].chance = none
  register.risks[0].precaution.is_decided = true
  register.risks[3].precaution.is_decided = true
  expect register_in(encode(register)) == register
  expect register_in(encode(Register {})) == Register {}
}

test "a spreadsheet's own columns and spellings are understood" {
  register = register_in(
    "Cost;Owner;RISK;Chance;Cause;Cause chance\n80k;Ana;Ice;2,5%;storm;\n;;;;;\n5;Bo;Mud;10;Storm;20\n"
  )
  expect register.risks == [
    Risk { id: 1, name: "Ice", chance: 25, cost: 80, cause: "storm" },
    Risk { id: 2, name: "Mud", chance: 100, cost: 5, cause: "storm" },
  ]
  expect register.chance_of("storm") == 200
}

test "a heading that's wrapped or oddly spaced still names its column" {
  heading = each("\"Shared\ncause\"", "Shared  cause", "Shared\u{a0}cause")
  register = register_in("Risk,Chance,Cost,{heading}\nFlood,50,30,Storm\nLeak,50,20,Storm")
  expect register.risks.map(it => it.cause) == ["Storm", "Storm"]
}

test "any register has the same odds after an export and an import" (drawn: DrawnRegister) {
  expect register_in(encode(drawn.register())).groups() == drawn.register().groups()
}

test "a faulty line is named" {
  (line, reason) = each(
    ("B,5,1.5,,,", "the cost isn't whole thousands from 0 to 1,000,000"),
    ("B,5,1,storm,30,", "“storm” has a different chance than it had before"),
    ("B,5,1,,30,", "there's a cause chance, but no shared cause"),
    ("B,5,1,200,,,", "there has to be one cell for each of the 6 headings"),
    ("B,5,1", "there has to be one cell for each of the 6 headings"),
    ("B,5,1,,,maybe", "Taken has to be yes or no"),
  )
  text = "Risk,Chance,Cost,Shared cause,Cause chance,Taken\nA,5,1,Storm,20,\n{line}"
  expect refusal_of(text) == "On line 3, {reason}."
}

test "what isn't a register is refused" {
  text = each(
    "",
    "Name,Age\nAna,3",
    "Risk,Chance,Cost\n\"A,1,1",
    "Risk,Chance,Cost" + "\nA,1,1".repeat(201),
  )
  expect decode(text) fails Refusal { .. }
}

test "two causes that look the same are imported as one" {
  header_line = "Risk,Chance,Cost,Cause,Cause chance"
  register = register_in("{header_line}\nFlood,100,30,Wet May,15\nLeak,100,50,Wet\u{202f}May,15")

  // As two causes, both would strike only 2.25% of the time, and 50k would seem to be enough.
  expect register.reserve(900) == 80
}

fn register_with_causes(one: Str, other: Str) -> Register {
  register_in("Risk,Chance,Cost,Shared cause,Cause chance\nA,100,80,{one},20\nB,100,120,{other},20")
}

test "two spellings of a cause need the reserve of one, and the first is shown" {
  (one, other) = each(
    ("Design / build", "Design/build"),
    ("Ground water", "Groundwater"),
    ("Supplier - late", "Supplier–late"),
    ("„Nord“", "“Nord”"),
    ("O'Neil", "Oʼneil"),
    ("Kış", "KIŞ"),
  )
  register = register_with_causes(one, other)
  expect edits.causes(register.risks) == [one] and register.reserve(900) == 200
}

test "a gap between digits, or a sign, makes another cause" {
  (one, other) = each(("Zone 1 1", "Zone 11"), ("Level -1", "Level 1"))
  register = register_with_causes(one, other)
  expect edits.causes(register.risks) == [one, other] and register.reserve(900) == 120
}

test "a register that had a cause with a blank name can be exported and imported" {
  saved = SavedRegister {
    risks: [Risk { id: 1, chance: 500, cost: 30, cause: "\u{200b}" }],
    cause_chances: Map.of([("\u{200b}", 200)], it => it),
  }

  expect register_in(encode(saved.restored())).risks == saved.restored().risks
}

data SavedRow { name: Text, cause: Text, precaution: Text, cause_chance: Chance? }

test "whatever names were saved, they and the odds come back from an export" (rows: [SavedRow; 3]) {
  var saved = SavedRegister {}
  for id, row in rows {
    precaution = risk.Precaution { name: row.precaution }
    saved.risks.push(Risk {
      id,
      name: row.name,
      chance: 500,
      cost: 9,
      cause: tidy(row.cause),
      precaution,
    })

    if row.cause_chance is some(chance) { saved.cause_chances[tidy(row.cause)] = chance }
  }

  imported = register_in(encode(saved.restored()))
  expect imported.groups() == saved.restored().groups()
  expect imported.risks.map(it => (it.name, it.precaution.name))
    == rows.map(it => (tidy(it.name), tidy(it.precaution)))
}

test "a list inside a cell isn't taken for the file's columns" {
  precaution = "Pumps;\ndrains;\nsandbags;\ntarpaulins;\nalarms; and\na watchman"
  register = register_in("Risk,Chance,Cost,Precaution\nFlood,50,30,\"{precaution}\"")
  expect register.risks.map(it => it.precaution.name) == [tidy(precaution)]
}

test "a file is read by its own separator, whatever its cells are full of" {
  var writer = csv.Writer.for_programs(each(',', ';', '\t', '|'))
  list = "a{each(",", ";", "\t", "|", "\"")}\n".repeat(each(1, 8, 30)) + "b"
  (name, notes) = each((list, "None"), ("Ice", list))
  writer.write_row([
    "Risk", each("Chance", "Chance\n(%)"), "Cost", each("Notes", "Notes, if any; a|b"),
  ])
  writer.write_row([name, "2,5", "1,200", notes])
  expect register_in(writer.take_text()).risks
    == [Risk { id: 1, name: tidy(name), chance: 25, cost: 1200 }]
}

test "a file that's understood in full brings no warning" {
  text = each(encode(example()), "\u{feff}\"RISK\",chance(%),Cost (K),Owner,,\nIce,5,1,,,")
  expect decode(text).warnings.is_empty()
}

test "risks are called independent only if no column has their causes" {
  expect decode("Risk,Chance,Cost,Cause,Owner\nIce,5,1,Frost,Ana").warnings == ["Skipped “Owner”."]
}

test "neither of two columns for one figure is picked" {
  expect refusal_of("Risk,Chance,Cost,Chance (after)\nIce,50,3,5")
    == "“Chance” and “Chance (after)” can't both be the Chance column."
}

test "Decided is a column of yes or no, which an older file lacks" {
  expect encode(example()).lines()[0].ends_with(",Taken,Decided")
  file = "Risk,Chance,Cost,Price,Taken,Decided\nA,5,1,2,no,YES\nB,5,1,2,yes,no\nC,5,1,2,yes,"
  expect register_in(file).risks.map(it => it.precaution.is_decided) == [true, false, false]
  expect refusal_of("{file}soon") == "On line 4, Decided has to be yes or no."

  older = decode("Risk,Chance,Cost,Price,Taken\nA,5,1,2,yes")
  expect not older.register.risks[0].precaution.is_decided and older.warnings.is_empty()
}
