// The chances that the charts and tables show, as plain data that can leave Wasm or a worker.
import ./estimate { Share }

// `within` has the chance of losing no more than each amount, up to the costs after precautions.
pub data Spread { within: List<Share> }

// The chance of a total from `low` to `high`, with both included.
pub fn Spread.chance_between(self, low: Size, high: Size) -> Int {
  last = min(high, @within.size - 1)
  if low > last { return 0 }
  @within[last] - if low == 0 { 0 } else { @within[low - 1] }
}
