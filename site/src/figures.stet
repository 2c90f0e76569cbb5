// Reads the figures that people type, and writes those that the page shows.
import ./averages { average_unit }
import ./estimate { whole }
import ./odds { Chance, Money }
import ./risk { Amount }

type Tenths = Decimal(1)

// An average, in thousands. A grid's row holds one of these, since its fields are what's copied.
pub type Millionths = Decimal(6)

// Reads a percentage such as "30", "2.5%" or "2,5".
pub fn read_chance(text: Str) -> Chance? {
  number = (text.trim().strip_suffix("%") else text).trim()
  Chance.of((try Tenths.read(number.replace(",", "."))).units)
}

// Reads whole thousands such as "80", "80k" or "1,200". A comma has to be where it would separate
// thousands, so that "1,5" is never taken for 15.
pub fn read_money(text: Str) -> Money? {
  lower = text.trim().lower_ascii()
  number = (lower.strip_suffix("k") else lower).trim()
  amount = try Money.of(try number.replace(",", "").to_int())
  if number.contains(",") and amount.with_commas() != number { return none }
  amount
}

pub fn read_amount(text: Str) -> Amount? { Amount.of(try read_money(text)) }

pub fn percent_digits(chance: Chance) -> Text {
  Tenths.units(chance).text().without_trailing_zeros()
}

pub fn percent(chance: Chance) -> Text { "{percent_digits(chance)}%" }

pub fn money(thousands: Int) -> Text { "{thousands.with_commas()}k" }

// An average has one decimal place, unless that would make it look like nothing, or like the price
// that it's weighed against.
pub fn average(millionths: Int, price: Amount = 0) -> Text {
  gap = min(millionths.abs(), (millionths - price * average_unit).abs())
  places = if gap < average_unit / 10 { 6 } else { 1 }
  rounded = Millionths.units(millionths).round(places, :half_up) else panic("an average is small")
  "{rounded.text().without_trailing_zeros().with_commas()}k"
}

// Writes the chance of something that may or may not happen, so it's never rounded to 0% or 100%.
pub fn likelihood(share: Int, places: Size = 1) -> Text {
  steps = 100 * 10.pow(places)
  rounded = (share + whole / steps / 2) / (whole / steps)
  sign = if rounded < 1 { "<" } else if rounded >= steps { ">" } else { "" }
  "{sign}{(F64(rounded.clamp(1, steps - 1)) * 100.0 / F64(steps)).to_fixed(places)}%"
}
