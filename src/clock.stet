// How high a price can rise in one round.
part of rules

// A price and one increment, rounded up to a whole unit.
pub spec fn raised_once(price: Int, increment_percent: Int) -> Int {
  (price * (100 + increment_percent)).ceil_div(100)
}

// The same for code, where the result may not fit in an Int.
fn add_increment(price: Price, increment_percent: Positive) -> i128 {
  price + (i128(price) * increment_percent + 99) / 100
}

// The clock price of a round that starts at `start`: one increment higher, to the nearest step.
// Halfway rounds up. It's never less than the first step above `start`, or a coarse step would hold
// a price still for ever, or lower it.
pub spec fn clock_above(start: Int, increment_percent: Int, step: Positive) -> Int {
  nearest = (2 * raised_once(start, increment_percent) + step) / (2 * step)
  max(nearest, start / step + 1) * step
}

// The same for code, where the result may not fit in an Int.
internal fn wide_clock_price(start: Price, increment_percent: Positive, step: Positive) -> i128 {
  claim result == clock_above(start, increment_percent, step)

  raised = add_increment(start, increment_percent)
  if step == 1 { return raised }  // Plans call this for each block, and dividing is slow.

  nearest = (raised + step / 2) / step
  max(nearest, i128(start / step) + 1) * step
}

// The highest price of a round that starts at `start`, or none if it doesn't fit in an Int.
internal fn clock_price(start: Price, increment_percent: Positive, step: Positive) -> Price? {
  spec exact = clock_above(start, increment_percent, step)

  claim if result is some(clock) { start < clock == exact } else { exact > Int.max_value() }

  // It's a multiple of the step, and within half a step of one increment's rise. It's only higher
  // than that if one step less would be no rise at all.
  claim if result is some(clock) {
    rounded_by = clock - raised_once(start, increment_percent)
    clock % step == 0
      and -step < 2 * rounded_by
      and (2 * rounded_by <= step or clock - step <= start)
  }

  // With a step of 1, it's the increment, rounded up to a whole unit.
  claim if step == 1 and result is some(clock) {
    (clock - start - 1) * 100 < start * increment_percent <= (clock - start) * 100
  }

  clock = wide_clock_price(start, increment_percent, step)
  if clock > Int.max_value() { none } else { Int(clock) }
}

// The clock prices of a round that starts at these prices, with one for each region.
pub spec fn Rules.clocks_above(self, starts: [Price]) -> [Int] {
  range_list(0, @regions.size).map(at => {
    clock_above(starts.get(at) else 0, @increment_percent, @regions.get(at)?.price_step else 1)
  })
}
