// One row of the register: a risk, and the precaution that could be taken against it.
import json { Json }
import ./odds { Chance, Threat }

// The page works out every total up to the sum of the costs, so that sum needs a limit.
pub const max_amount = 1_000_000

// An amount that can be typed, in whole thousands.
pub type Amount = Int where 0 <= it <= max_amount

// A figure that's left blank stays as it is without the precaution.
pub data Precaution {
  name: Text = "",
  price: Amount? = none,
  chance_after: Chance? = none,
  cost_after: Amount? = none,
  is_taken: Bool = false,
}

pub Precaution is Json

// `cause` names what has to happen first, or is "" if nothing does. A risk counts for nothing until
// it has both a chance and a cost.
pub data Risk {
  key id: Size,
  name: Text = "",
  chance: Chance? = none,
  cost: Amount? = none,
  cause: Text = "",
  precaution: Precaution = Precaution {},
} where is_no_worse(precaution.chance_after, chance) and is_no_worse(precaution.cost_after, cost)

pub Risk is Json

pub fn is_no_worse(after: Int?, before: Int?) -> Bool {
  if after is some(new) and before is some(was) { new <= was } else { true }
}

pub fn Precaution.is_blank(self) -> Bool {
  @name.is_empty() and @price is none and @chance_after is none and @cost_after is none
}

pub fn Risk.is_complete(self) -> Bool { @chance is not none and @cost is not none }

// The risk as it stands, with its precaution if that's taken.
pub fn Risk.threat(self) -> Threat {
  claim result.cause == @cause
  claim result.chance <= (@chance else 0) and result.cost <= (@cost else 0)

  (some(chance), some(cost)) = (@chance, @cost)
    else return Threat { cause: @cause, chance: 0, cost: 0 }
  if not @precaution.is_taken { return Threat { cause: @cause, chance, cost } }
  Threat {
    cause: @cause,
    chance: @precaution.chance_after else chance,
    cost: @precaution.cost_after else cost,
  }
}

pub fn Risk.taking(self, is_taken: Bool) -> Risk {
  Risk { ..self, precaution: Precaution { ..@precaution, is_taken } }
}
