// Short ways to write a register in a test.
import ./risk { Amount, Precaution, Risk }

pub fn risk_of(
  id: Size,
  percent: Int,
  cost: Amount,
  cause: Str = "",
  precaution: Precaution = Precaution {},
) -> Risk {
  Risk { id, name: "Risk {id}", chance: percent * 10, cost, cause, precaution }
}
