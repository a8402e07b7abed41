// How high a price can rise in one round.
part of rules

// The clock price of a round that starts at `start`: one increment higher, to the nearest step.
// Halfway rounds up. It's never less than the first step above `start`, or a coarse step would hold
// a price still for ever, or lower it. It may be too large for a Price.
internal fn clock_price(start: Price, increment_percent: Positive, step: Positive) -> i128 {
  spec unrounded = raised_once(start, increment_percent)

  claim start < result == clock_above(start, increment_percent, step)

  // It's a multiple of the step, and within half a step of one increment's rise. It's only higher
  // than that if one step less would be no rise at all.
  claim result % step == 0
    and -step < 2 * (result - unrounded)
    and (2 * (result - unrounded) <= step or result - step <= start)

  // With a step of 1, it's the increment, rounded up to a whole unit.
  claim if step == 1 {
    (result - start - 1) * 100 < start * increment_percent <= (result - start) * 100
  }

  raised = start + (i128(start) * increment_percent + 99) / 100
  if step == 1 { return raised }  // Plans call this for each block, and dividing is slow.

  nearest = (raised + step / 2) / step
  max(nearest, i128(start / step) + 1) * step
}

// The same rule, for claims.
pub spec fn clock_above(start: Int, increment_percent: Int, step: Positive) -> Int {
  nearest = (2 * raised_once(start, increment_percent) + step) / (2 * step)
  max(nearest, start / step + 1) * step
}

// A price and one increment, rounded up to a whole unit.
pub spec fn raised_once(price: Int, increment_percent: Int) -> Int {
  (price * (100 + increment_percent)).ceil_div(100)
}

// The clock prices of a round that starts at these prices, with one for each region.
pub spec fn Rules.clocks_above(self, starts: [Price]) -> [Int] {
  range_list(0, @regions.size).map(at => {
    clock_above(starts.get(at) else 0, @increment_percent, @regions.get(at)?.price_step else 1)
  })
}
