// What a finished search proposes. It's held with the terms that it's for, and no other file can
// part them.
import ./averages { average_loss }
import ./choices { Choice, Terms, is_choice, is_next_to, is_obvious, is_open }
import ./edits { Refusal }
import ./forecast { Forecast, KeyFigures }
import ./precautions { total_price }
import ./register { Register }
import ./risk { Risk }
import ./safer
import ./search { Search }

pub type Plan {
  pub readonly terms: Terms,
  pub readonly now: KeyFigures,
  pub readonly chosen: Choice,
  pub readonly is_best: Bool,
}
  // It keeps within the budget, changes only open precautions, and has the true figures.
  claim @terms.allows(@chosen)
    and @now.are_true_of(@terms.register, @terms.confidence, @terms.rounding)
  claim @is_best == (@terms.register.risks.count(it => is_open(it)) <= 12)
  claim if @is_best {
    every other: Register {
      not is_choice(other, @terms.register) or @terms.is_no_better(other, @chosen)
    }
  } else {
    every other: Register {
      if is_obvious(other, @terms.register) or is_next_to(other, @chosen.register) {
        @terms.is_no_better(other, @chosen)
      }
    }
  }

pub fn Plan.new(search: Search) -> Plan {
  require search.is_done()
  claim identical(result.terms, search.terms)

  Plan { terms: search.terms, now: search.now, chosen: search.best, is_best: search.tries_all }
}

// The risks whose precautions it switches, in row order, as they'd then be.
pub fn Plan.changes(self) -> List<Risk> {
  claim every at, was in @terms.register.risks {
    result.has(@chosen.register.risks[at]) == (@chosen.register.risks[at] != was)
  }

  @chosen.register.risks.filter(it => not @terms.register.risks.has(it))
}

pub fn Plan.applied_to(self, terms: Terms) -> Register {
  claim fails == (terms != @terms)
  claim if succeeds { identical(result, @chosen.register) }

  if terms != @terms {
    fail Refusal { reason: "Nothing was changed, since the plan is out of date." }
  }

  @chosen.register
}

// `terms` are those on the page when the plan is taken.
pub proof fn it_never_overspends_or_undoes_a_decision(plan: Plan, terms: Terms) {
  claim if plan.applied_to(terms) returns taken {
    (terms.budget is not some(budget) or total_price(taken) <= budget)
      and taken.risks.size == terms.register.risks.size
      and every at, was in terms.register.risks {
        if was.precaution.is_decided
            or was.precaution.price is none
            or was.chance is none
            or was.cost is none {
          taken.risks[at] == was
        }
      }
  }
}

// `shown` is what the page works out once the plan has been taken.
pub proof fn taking_it_gives_its_figures(plan: Plan, terms: Terms, shown: Forecast) {
  claim if plan.applied_to(terms) returns taken
      and shown.is_true_of(taken, terms.confidence, terms.rounding) {
    plan.chosen.figures == KeyFigures {
      reserve: shown.reserve,
      price: total_price(taken),
      average: average_loss(taken),
      worst: shown.worst,
    }
  } by {
    (chosen, planned) = (plan.chosen.register, plan.chosen.figures.reserve)
    safer.it_asks_for_no_more(
      chosen, chosen, terms.confidence, terms.rounding, planned, shown.reserve,
    )
    safer.it_asks_for_no_more(
      chosen, chosen, terms.confidence, terms.rounding, shown.reserve, planned,
    )
  }
}

pub proof fn no_choice_needs_less_than_the_best(plan: Plan, other: Register) {
  require plan.is_best, is_choice(other, plan.terms.register)
  require plan.terms.budget is not some(budget) or total_price(other) <= budget
  claim if other.rounded_reserve(plan.terms.confidence, plan.terms.rounding) returns reserve {
    plan.chosen.figures.reserve + plan.chosen.figures.price <= reserve + total_price(other)
  }
}
