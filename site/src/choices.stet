// The choices that a plan has, and what makes one better than another.
import ./averages { average_unit, part_of_average }
import ./forecast { KeyFigures }
import ./odds { Chance, Money }
import ./precautions { differ_only_in_what_is_taken, pays, price_paid, total_price, with_taken_set }
import ./register { Register }
import ./risk { Risk }
import ./rounding { Rounding }
import ./spelling { cause_key }

// All that a plan depends on. With no budget, there's no limit.
pub data Terms { register: Register, confidence: Chance, rounding: Rounding, budget: Money? }

pub data Choice { register: Register, figures: KeyFigures }

// Whether a plan may take or drop this risk's precaution.
pub fn is_open(risk: Risk) -> Bool {
  claim result
    == (risk.precaution.price is not none
      and not risk.precaution.is_decided
      and risk.chance is not none
      and risk.cost is not none)

  not risk.precaution.is_decided and not lacks_figures(risk)
}

fn lacks_figures(risk: Risk) -> Bool { risk.precaution.price is none or not risk.is_complete() }

// The risks whose precautions would be open, but for a missing figure.
pub fn passed_over(register: Register) -> List<Risk> {
  register.risks.filter(it => {
    not it.precaution.is_blank() and not it.precaution.is_decided and lacks_figures(it)
  })
}

// Whether `chosen` is the register with only open precautions taken or dropped.
pub spec fn is_choice(chosen: Register, register: Register) -> Bool {
  differ_only_in_what_is_taken(chosen, register)
    and every at, was in register.risks { is_open(was) or chosen.risks[at] == was }
}

pub fn Terms.fits(self, chosen: Register) -> Bool {
  claim result == (@budget is not some(budget) or chosen.risks.sum(price_paid) <= budget)

  @budget is not some(budget) or total_price(chosen) <= budget
}

// The choice that takes just the open precautions that `is_wanted` picks. Unlike the two Take
// buttons, it leaves alone one that lacks a figure.
pub fn with_open_ones_taken_if(register: Register, is_wanted: pure fn(Risk) -> Bool) -> Register {
  claim is_choice(result, register)
  claim every at, was in register.risks {
    not is_open(was) or result.risks[at].precaution.is_taken == is_wanted(was)
  }

  with_taken_set(register, it => is_open(it), is_wanted)
}

// How far the prices of the precautions that must stay pass the budget, if they do.
pub fn Terms.excess(self) -> Int? {
  spec staying = @register.risks.sum(it => if is_open(it) { 0 } else { price_paid(it) })
  claim (result is not none) == (@budget is some(budget) and staying > budget)
  claim if result is some(excess) and @budget is some(budget) { excess == staying - budget }

  excess = total_price(with_open_ones_taken_if(@register, _ => false)) - try @budget
  if excess > 0 { excess } else { none }
}

// The lower rank is the better choice.
pub fn Terms.rank(self, choice: Choice) -> (Int, Int, Int) {
  figures = choice.figures
  changed = choice.register.risks.count(it => not @register.risks.has(it))
  (figures.sum(), figures.average + figures.price * average_unit, changed)
}

// Whether `choice` is one that a plan may make, with its true figures.
pub spec fn Terms.allows(self, choice: Choice) -> Bool {
  is_choice(choice.register, @register)
    and @fits(choice.register)
    and choice.figures.are_true_of(choice.register, @confidence, @rounding)
}

// The reserve plus prices, then the average loss plus prices, and then the number of changes.
pub spec fn Terms.score(self, chosen: Register, reserve: Int) -> (Int, Int, Int) {
  price = chosen.risks.sum(price_paid)
  average = chosen.risks.sum(it => part_of_average(chosen, it.threat()))
  changed = chosen.risks.count(it => not @register.risks.has(it))
  (reserve + price, average + price * average_unit, changed)
}

// Whether `other` passes the budget, or else scores no better than `best`.
pub spec fn Terms.is_no_better(self, other: Register, best: Choice) -> Bool {
  not @fits(other) or every reserve: Size {
    if other.asks_for(reserve, @confidence, @rounding) {
      @score(best.register, best.figures.reserve) <= @score(other, reserve)
    }
  }
}

// Whether `other` is the present choice, or takes just those that pay, none or all of the open
// ones.
pub spec fn is_obvious(other: Register, register: Register) -> Bool {
  is_choice(other, register)
    and (other == register
      or (every at, was in register.risks {
        not is_open(was) or other.risks[at].precaution.is_taken == pays(register, was)
      })
      or (every risk in other.risks { not is_open(risk) or not risk.precaution.is_taken })
      or every risk in other.risks { not is_open(risk) or risk.precaution.is_taken })
}

// Whether `other` takes one open precaution, drops one, or swaps one for another.
pub spec fn is_next_to(other: Register, chosen: Register) -> Bool {
  is_choice(other, chosen) and any first, one in chosen.risks {
    any second, two in chosen.risks {
      (first == second or (one.precaution.is_taken and not two.precaution.is_taken))
        and every at, was in chosen.risks {
          (other.risks[at] != was) == (at == first or at == second)
        }
    }
  }
}

// The ids of the open risks, in an order that comes from what's in them. A search meets them in
// this order, and so settles a tie in the same way wherever the rows are.
pub fn open_ids(register: Register) -> List<Size> {
  claim result.size == register.risks.count(it => is_open(it))
  claim every risk in register.risks { not is_open(risk) or result.has(risk.id) }

  register.risks.filter(it => is_open(it)).sorted_by(it => contents(it)).map(it => it.id)
}

// A cause's spelling is that of its first row, so its key stands in. The id parts only rows that
// are alike in every cell.
fn contents(risk: Risk) -> (List<Text>, List<Int>) {
  precaution = risk.precaution
  (
    [risk.name, precaution.name, cause_key(risk.cause)],
    [
      risk.chance else -1, risk.cost else -1, precaution.price else -1,
      precaution.chance_after else -1, precaution.cost_after else -1, Int(precaution.is_taken),
      risk.id,
    ],
  )
}
