// The units in a file's headings. What's accepted is written out here from README.md.
import csv
import ./csv_files { refusal_of }
import ./register_csv { decode }

const chance_titles: List<Text> = ["Chance", "Cause chance", "Chance after"]
const amount_titles: List<Text> = ["Cost", "Price", "Cost after"]
const chance_units: List<Text> = ["%", "percent"]

fn amount_units() -> List<Text> {
  var units: List<Text> = ["k", "thousands", "000", "000s", "'000", "’000", "‘000"]
  for unit in copy units {
    for sign in ["£", "$", "€"] { units += ["{sign}{unit}", "{unit}{sign}"] }
  }

  units
}

// A file of one risk, with `note` after one title and `figure` in that column.
fn file_with(title: Str, note: Str, figure: Str = "5") -> Text {
  titles = chance_titles + amount_titles
  var writer = csv.Writer.for_programs(',')
  writer.write_row(
    titles.map(it => if it == title { "{it} {note}" } else { it }) + ["Risk", "Cause"]
  )
  writer.write_row(
    titles.map(it => if it == title { Text(figure) } else { "5" }) + ["Ice", "Frost"]
  )
  writer.take_text()
}

fn check(title: Str, unit: Str, is_right: Bool) {
  file = file_with(title, "({unit})")
  if is_right {
    expect decode(file) == decode(file_with(title, "")) and decode(file).warnings.is_empty()
  } else {
    needed = if chance_titles.has(title) { "percent" } else { "thousands" }
    expect refusal_of(file).starts_with("“{title} ({unit})” has to be in {needed}.")
  }
}

test "every right unit is read as it stands, in any case or spacing, in just its own columns" {
  for title in chance_titles + amount_titles {
    for unit in chance_units + amount_units() {
      is_right = chance_titles.has(title) == chance_units.has(unit)
      check(title, unit, is_right)
      check(title, unit.upper_ascii(), is_right)
      if is_right {
        check(title, unit.chars.list().map(it => " {it}\u{a0}").join(""), true)
      }
    }
  }
}

test "whatever else is made of the same pieces is refused" {
  pieces: List<Text> = ["", "£", "$", "¥", "k", "m", "s", "0", "000", "'", "%", "thousands"]
  for first in pieces {
    for second in pieces {
      for third in pieces[1..] {
        unit = "{first}{second}{third}"
        check("Cost", unit, amount_units().has(unit))
        check("Chance", unit, chance_units.has(unit))
      }
    }
  }
}

test "every pair of brackets counts, even one that isn't closed" {
  note = each("(k) (m)", "(m) (k)", "(k (m))", "(£m", "(k (000) m)", "(£) (000)", "() (m)")
  expect refusal_of(file_with("Price", note)).starts_with("“Price {note}”")
}

test "the unit is blamed before the figures that it explains" {
  expect refusal_of(file_with("Cost", "(£m)", "2.5")).starts_with("“Cost (£m)”")
}

test "each heading in another unit is named" {
  reason = refusal_of("Risk,Chance (0-1),Cost (£m)\nIce,1,2")
  expect reason.contains("“Chance (0-1)”") and reason.contains("“Cost (£m)”")
}

test "a column with nothing in it may be in any unit" {
  for title in chance_titles + amount_titles {
    expect decode(file_with(title, "(£m)", " ")).warnings.is_empty()
  }
}

test "any other note brings just a warning" {
  (headings, warning) = each(
    ("Risk (name),Cost,Notes", "Read “Risk (name)” as “Risk”."),
    ("Risk,Cost (k) at worst,Notes", "Read “Cost (k) at worst” as “Cost (k)”."),
    ("Risk,Cost (),Notes", "Read “Cost ()” as “Cost (k)”."),
    ("Risk,Cost,Budget (£m)", "Skipped “Budget (£m)”."),
  )
  expect decode("Chance,{headings}\n5,Ice,1,2").warnings.has(warning)
}

// Whether a cell is above 0, and whether it shows that its column is in percent.
table Figure | text: Str | is_positive: Bool | settles_it: Bool {
  blank      | " "       | false             | false
  zero       | "0.0"     | false             | false
  least      | "0,1"     | true              | false
  one        | "1"       | true              | false
  over_one   | "1.1"     | true              | true
  marked     | "0.3 % "  | true              | true
  marked_0   | "0%"      | false             | true
}

test "any column of chances is warned of just if it could be in fractions, and none is converted" {
  title = each(chance_titles + amount_titles)
  note = each("", " ()", " (%)", " ( Percent )")
  is_chance = chance_titles.has(title)
  if not is_chance and note != "" { return }

  heading = "{title.upper_ascii()}{note}"
  others = (chance_titles + amount_titles).filter(it => it != title).join(";")
  figures: List<Figure> = if is_chance { Figure.all } else { [:blank, :one] }
  for first in figures {
    for second in figures {
      lines = "A;X;5;5;5;5;5;{first.text}\nB;Y;5;5;5;5;5;{second.text}"
      imported = decode("Risk;Cause;{others};{heading}\n{lines}")
      unit = if is_chance { "%" } else { "k" }
      expect imported.register == decode("Risk;Cause;{others};{title} ({unit})\n{lines}").register

      is_doubtful = is_chance
        and note is "" | " ()"
        and (first.is_positive or second.is_positive)
        and not (first.settles_it or second.settles_it)
      said = imported.warnings.filter(it => it.contains("0.3 is read as 0.3%, not 30%"))
      expect said.size == if is_doubtful { 1 } else { 0 }
      expect said.all(it => it.contains("“{heading}”"))
    }
  }
}

test "each column is judged by itself, and each that's in doubt is named" {
  imported = decode("Risk,Chance,Cost,Cause,Cause chance,Chance after\nA,0.3,1,X,20,0.1")
  expect imported.warnings
    == ["“Chance” and “Chance after” may be in fractions, but 0.3 is read as 0.3%, not 30%."]
}
