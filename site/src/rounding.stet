// Rounds a reserve up to a sum that can be asked for.
import json { Json }

// Every amount is a multiple of 1, so that step leaves them all as they are.
pub table Rounding | step: Size | label: Str {
  exact            | 1          | "None"
  ten              | 10         | "10k"
  twenty_five      | 25         | "25k"
  fifty            | 50         | "50k"
  hundred          | 100        | "100k"
}

pub Rounding is Json

// Whether `amount` is the first from `exact` on that's a multiple of the step, or else is `most`.
pub spec fn Rounding.gives(self, amount: Int, exact: Int, most: Int) -> Bool {
  exact <= amount <= most
    and (amount % @step == 0 or amount == most)
    and every less in exact..amount { less % @step != 0 }
}

// `most` is the register's costs before precautions, which no reserve may pass.
pub fn Rounding.round_up(self, exact: Size, most: Int) -> Size {
  proved require exact <= most
  claim @gives(result, exact, most)
  claim exact <= result < exact + @step

  min(exact.ceil_div(@step) * @step, most)
}
