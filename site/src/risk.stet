// One row of the register: a risk, and the precaution that could be taken against it.
import json { Json }
import ./odds { Chance, Threat }

// The page works out every total up to the sum of the costs, so that sum needs a limit.
pub const max_amount = 1_000_000

// An amount that can be typed, in whole thousands.
pub type Amount = Int where 0 <= it <= max_amount

// A precaution never makes its risk worse. So a figure stays as it is if the one after is higher,
// as it does if that's left blank. One that's decided is taken or dropped only by hand.
pub data Precaution {
  name: Text = "",
  price: Amount? = none,
  chance_after: Chance? = none,
  cost_after: Amount? = none,
  is_taken: Bool = false,
  is_decided: Bool = false,
}

pub Precaution is Json

// `cause` names what has to happen first, or is "" if nothing does. A risk counts for nothing until
// it has both a chance and a cost.
pub data Risk {
  key id: Size,
  name: Text = "",
  chance: Chance? = none,
  cost: Amount? = none,
  cause: Text = "",
  precaution: Precaution = Precaution {},
}

pub Risk is Json

pub fn is_worse(after: Int?, before: Int?) -> Bool {
  after is some(new) and before is some(was) and new > was
}

pub fn Precaution.is_blank(self) -> Bool {
  @name.is_empty() and @price is none and @chance_after is none and @cost_after is none
}

pub fn Risk.title(self) -> Text {
  if @name.is_empty() { "Unnamed risk" } else { @name }
}

pub fn Risk.is_complete(self) -> Bool { @chance is not none and @cost is not none }

// This is before any precaution.
pub fn Risk.counted_cost(self) -> Amount {
  if @is_complete() { @cost else 0 } else { 0 }
}

pub fn Risk.has_ignored_effect(self) -> Bool {
  is_worse(@precaution.chance_after, @chance) or is_worse(@precaution.cost_after, @cost)
}

spec fn figure_left(after: Int?, before: Amount) -> Int {
  if is_worse(after, before) { before } else { after else before }
}

// The risk as it stands, with its precaution if that's taken.
pub fn Risk.threat(self) -> Threat {
  claim result.cause == @cause
  claim result.chance <= (@chance else 0) and result.cost <= (@cost else 0)
  claim if @is_complete() and not @precaution.is_taken {
    @chance == result.chance and @cost == result.cost
  }

  claim if @is_complete() and @precaution.is_taken and not @has_ignored_effect() {
    result.chance == (@precaution.chance_after else @chance else 0)
      and result.cost == (@precaution.cost_after else @cost else 0)
  }

  // A figure that's struck out is ignored, and the one beside it still counts.
  claim if @chance is some(chance) and @cost is some(cost) and @precaution.is_taken {
    result.chance == figure_left(@precaution.chance_after, chance)
      and result.cost == figure_left(@precaution.cost_after, cost)
  }

  claim if not @is_complete() { result.chance == 0 and result.cost == 0 }

  (some(chance), some(cost)) = (@chance, @cost)
    else return Threat { cause: @cause, chance: 0, cost: 0 }
  if not @precaution.is_taken { return Threat { cause: @cause, chance, cost } }
  Threat {
    cause: @cause,
    chance: min(@precaution.chance_after else chance, chance),
    cost: min(@precaution.cost_after else cost, cost),
  }
}

pub fn Risk.taking(self, is_taken: Bool) -> Risk {
  claim result.precaution.is_taken == is_taken
  claim self == Risk {
    ..result,
    precaution: Precaution { ..result.precaution, is_taken: @precaution.is_taken },
  }

  Risk { ..self, precaution: Precaution { ..@precaution, is_taken } }
}

pub fn Risk.marked(self, is_decided: Bool) -> Risk {
  Risk { ..self, precaution: Precaution { ..@precaution, is_decided } }
}
