import ./figures { read_amount }
import ./pages { storm_register }

fn pasted(text: Str, ids: List<Size>, left: Size = 0) -> Paste {
  lines = text.lines().map(line => line.split('|').list().map(it => Text(it)))
  Paste { lines, ids, columns: RiskColumn.all[left..] }
}

test "a cause that moves from its last rows to a new one keeps its chance" {
  register = pasted("Flood|5|5|\nLeak|5|5|\nGale|5|5| storm", [1, 3]).applied_to(storm_register())
  expect register.risks.map(it => it.cause) == ["", "", "", "Storm"]
  expect register.chance_of("Storm") == 200
}

test "new risks share a new cause, however they spell it" {
  register = pasted("A|5|5|Wet May\nB|5|5|wet\u{202f}may", []).applied_to(Register {})
  expect register.risks.map(it => it.cause) == ["Wet May", "Wet May"]
}

test "the sum of the costs is judged once the whole paste is in" {
  expect pasted("0\n999880", [2], left: 2).applied_to(storm_register()) succeeds
  expect pasted("0\n999881", [2], left: 2).applied_to(storm_register()) fails Refusal { .. }
}

test "blank lines add nothing, and don't count toward the limit" {
  paste = pasted("R|50|1\n\n |\u{a0}|\u{200b}\n".repeat(200), [])
  expect paste.applied_to(Register {}).risks.size == 200 and paste.news() == "Added 200 risks."
}

test "a line that's wider than the grid, or whose row has gone, stops the paste" {
  paste = each(pasted("A\nB{"|1".repeat(13)}", [3]), pasted("A\nB", [4]))
  expect paste.applied_to(storm_register()) fails Refusal { .. }
}

test "whatever is in a cell, it's taken, or the refusal says just what's wrong" (text: Text) {
  column = each(0..8)
  paste = Paste { lines: [[text], ["1"]], ids: [2], columns: RiskColumn.all[column..] }

  // The other costs come to 121.
  is_too_dear = paste.columns[0] == :cost and read_amount(text) is some(cost) and cost > 999_879
  register = paste.applied_to(storm_register()) catch refusal {
    expect refusal.reason.contains(
      if is_too_dear {
        "The costs can add up"
      } else {
        "In line 1, {paste.columns[0].label}: Enter "
      }
    )
    return
  }

  expect register.risks.size == 4 and not is_too_dear
}
