// A risk as the text in its cells. The grid and the CSV reader both check what they're given
// against these types.
import fields
import ./figures { percent_digits, read_amount, read_chance }
import ./spelling { tidy }
import ./odds { Chance }
import ./risk { Precaution, Risk }

pub type ChanceText = Text
  where it.is_blank() or read_chance(it) is not none,
    "Enter a percentage from 0 to 100, such as 30 or 2.5."

pub type AmountText = Text
  where it.is_blank() or read_amount(it) is not none,
    "Enter whole thousands from 0 to 1,000,000, such as 80 for 80,000."

pub data Entry {
  name: Text,
  chance: ChanceText,
  cost: AmountText,
  cause: Text,
  precaution: Text,
  price: AmountText,
  chance_after: ChanceText,
  cost_after: AmountText,
}

pub Entry is fields.Fields

pub fn Entry.of_risk(risk: Risk) -> Entry {
  Entry {
    name: risk.name,
    chance: chance_text(risk.chance),
    cost: amount_text(risk.cost),
    cause: risk.cause,
    precaution: risk.precaution.name,
    price: amount_text(risk.precaution.price),
    chance_after: chance_text(risk.precaution.chance_after),
    cost_after: amount_text(risk.precaution.cost_after),
  }
}

pub fn Entry.to_risk(self, id: Size, is_taken: Bool, is_decided: Bool) -> Risk {
  precaution = Precaution {
    name: tidy(@precaution),
    price: read_amount(@price),
    chance_after: read_chance(@chance_after),
    cost_after: read_amount(@cost_after),
  }

  risk = Risk {
    id,
    name: tidy(@name),
    chance: read_chance(@chance),
    cost: read_amount(@cost),
    cause: tidy(@cause),
    precaution,
  }

  if risk.precaution.is_blank() { risk } else { risk.taking(is_taken).marked(is_decided) }
}

pub fn Entry.cells(self) -> Map<Text, Text> {
  Map.of(fields.values(self), cell => (cell.name, cell.text))
}

pub fn chance_text(chance: Chance?) -> Text { chance.map(percent_digits) else "" }

fn amount_text(amount: Int?) -> Text { amount.map(it => "{it}") else "" }
