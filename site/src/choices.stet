// The choices that a plan has, and what makes one better than another.
import ./averages { average_unit, part_of_average }
import ./forecast { KeyFigures }
import ./odds { Chance, Money }
import ./precautions { differ_only_in_what_is_taken, price_paid, total_price }
import ./register { Register }
import ./risk { Risk }
import ./spelling { cause_key }

// All that a plan depends on. With no budget, there's no limit.
pub data Terms { register: Register, confidence: Chance, budget: Money? }

// Whether a plan may take or drop this risk's precaution.
pub fn is_open(risk: Risk) -> Bool {
  claim result
    == (risk.precaution.price is not none
      and not risk.precaution.is_decided
      and risk.chance is not none
      and risk.cost is not none)

  not risk.precaution.is_decided and not lacks_figures(risk)
}

fn lacks_figures(risk: Risk) -> Bool { risk.precaution.price is none or not risk.is_complete() }

// The risks whose precautions would be open, but for a missing figure.
pub fn passed_over(register: Register) -> List<Risk> {
  register.risks.filter(it => {
    not it.precaution.is_blank() and not it.precaution.is_decided and lacks_figures(it)
  })
}

// Whether `chosen` is the register with only open precautions taken or dropped.
pub spec fn is_choice(chosen: Register, register: Register) -> Bool {
  differ_only_in_what_is_taken(chosen, register)
    and every at, was in register.risks { is_open(was) or chosen.risks[at] == was }
}

pub fn Terms.fits(self, chosen: Register) -> Bool {
  claim result == (@budget is not some(budget) or chosen.risks.sum(price_paid) <= budget)

  @budget is not some(budget) or total_price(chosen) <= budget
}

// The choice that takes just the open precautions that `is_wanted` picks.
pub fn choosing(register: Register, is_wanted: pure fn(Risk) -> Bool) -> Register {
  risks = register.risks.map(it => if is_open(it) { it.taking(is_wanted(it)) } else { it })
  Register { ..register, risks }
}

// How far the prices of the precautions that must stay pass the budget, if they do.
pub fn Terms.excess(self) -> Int? {
  spec staying = @register.risks.sum(it => if is_open(it) { 0 } else { price_paid(it) })
  claim (result is not none) == (@budget is some(budget) and staying > budget)
  claim if result is some(excess) and @budget is some(budget) { excess == staying - budget }

  excess = total_price(choosing(@register, _ => false)) - try @budget
  if excess > 0 { excess } else { none }
}

// The lower rank is the better choice.
pub fn rank(chosen: Register, figures: KeyFigures, register: Register) -> (Int, Int, Int) {
  changes = List
    .filled_by(register.risks.size, at => at)
    .count(at => chosen.risks[at].precaution.is_taken != register.risks[at].precaution.is_taken)
  (figures.sum(), figures.average + figures.price * average_unit, changes)
}

// The ids of the open risks, in an order that comes from what's in them. A search meets them in
// this order, and so settles a tie in the same way wherever the rows are.
pub fn open_ids(register: Register) -> List<Size> {
  register.risks.filter(it => is_open(it)).sorted_by(it => contents(it)).map(it => it.id)
}

// A cause's spelling is that of its first row, so its key stands in. The id parts only rows that
// are alike in every cell.
fn contents(risk: Risk) -> (List<Text>, List<Int>) {
  precaution = risk.precaution
  (
    [risk.name, precaution.name, cause_key(risk.cause)],
    [
      risk.chance else -1, risk.cost else -1, precaution.price else -1,
      precaution.chance_after else -1, precaution.cost_after else -1, Int(precaution.is_taken),
      risk.id,
    ],
  )
}
