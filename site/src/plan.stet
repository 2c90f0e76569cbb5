// What a finished search proposes. It's held with the terms that it's for, and no other file can
// part them.
import ./choices { Terms }
import ./edits { Refusal }
import ./forecast { KeyFigures }
import ./register { Register }
import ./risk { Risk }
import ./search { Choice, Search }

pub type Plan {
  pub readonly terms: Terms,
  pub readonly now: KeyFigures,
  pub readonly chosen: Choice,
  pub readonly is_best: Bool,
}

pub fn Plan.new(search: Search) -> Plan {
  require search.is_done()

  Plan { terms: search.terms, now: search.now, chosen: search.best, is_best: search.tries_all }
}

// The risks whose precautions it switches, in row order, as they'd then be.
pub fn Plan.changes(self) -> List<Risk> {
  @chosen.register.risks.filter(it => not @terms.register.risks.has(it))
}

pub fn Plan.applied_to(self, terms: Terms) -> Register {
  if terms != @terms {
    fail Refusal { reason: "Nothing was changed, since the plan is out of date." }
  }

  @chosen.register
}
