// The terms of an auction, which are fixed before it opens.
pub module

import json { Json }

pub type Count = Int where it >= 0
pub type Positive = Int where it >= 1
pub type Percent = Int where 1 <= it <= 100
pub type Name = Text where not it.is_blank(), "can't be blank"

// A whole number of currency units. It's never 0, since no percentage would raise that.
pub type Price = Positive

// Without a limit, bidders who trade places a block at a time could keep a round going for years.
pub const max_supply = 10_000

pub data Region is Json {
  name: Name,
  supply: Positive,  // How many identical blocks are for sale, up to `max_supply`.
  points: Positive,  // The eligibility points that each block takes up.
  opening_price: Price,
  cap: Count? = none,        // The most blocks that any one bidder may hold here.
  price_step: Positive = 1,  // Clock prices after the first round are multiples of this.
}

pub data Bidder is Json {
  name: Name,
  eligibility: Count,  // Its points in the first round.
  cap: Count? = none,  // The most blocks that it may hold in all regions together.
}

pub data Rules is Json {
  regions: List<Region>,
  bidders: List<Bidder>,
  increment_percent: Positive,  // How far a price can rise in one round, before it's rounded.
  activity_percent: Percent,  // How much of its eligibility a bidder has to use to keep all of it.
  seed: Int = 0,  // Decides the draws that break ties.
}

pub type RulesError =
  | too_many_blocks(region: Text)
  | repeated_region(Text)
  | repeated_bidder(Text)
  | too_many_points
  | prices_too_high

pub RulesError is Shown {
  fn text(self) -> Text {
    match self {
      :too_many_blocks(region) =>
        "{region} has more than the {max_supply} blocks that a region may have"
      :repeated_region(name) => "two regions are named {name}"
      :repeated_bidder(name) => "two bidders are named {name}"
      :too_many_points => "the points add up to more than {Int.max_value()}"
      :prices_too_high => "the opening prices of all blocks add up to more than {Int.max_value()}"
    }
  }
}

// Refuses too large a supply, names that would be ambiguous, and totals that wouldn't fit in an
// Int. No demand can exceed the bidders' points, and no request can use more than the regions'
// points.
pub fn Rules.validate(self) fails RulesError {
  claim succeeds == @is_valid()

  if @regions.first_where(region => region.supply > max_supply) is some(region) {
    fail RulesError.too_many_blocks(region.name)
  }

  if first_repeat(@regions.map(region => region.name)) is some(name) {
    fail RulesError.repeated_region(name)
  }

  if first_repeat(@bidders.map(bidder => bidder.name)) is some(name) {
    fail RulesError.repeated_bidder(name)
  }

  if @bidders.sum(bidder => i128(bidder.eligibility)) > Int.max_value()
      or not total_fits(@regions, @regions.map(region => region.points)) {
    fail RulesError.too_many_points
  }

  if not total_fits(@regions, @regions.map(region => region.opening_price)) {
    fail RulesError.prices_too_high
  }
}

pub spec fn Rules.is_valid(self) -> Bool {
  @has_distinct_names()
    and (every region in @regions { region.supply <= 10_000 })
    and @bidders.sum(bidder => bidder.eligibility) <= Int.max_value()
    and total_for(@regions, @regions.map(region => region.points)) <= Int.max_value()
    and total_for(@regions, @regions.map(region => region.opening_price)) <= Int.max_value()
}

pub spec fn Rules.has_distinct_names(self) -> Bool {
  @regions.all_distinct(region => region.name) and @bidders.all_distinct(bidder => bidder.name)
}

fn first_repeat(names: [Name]) -> Text? {
  claim (result is none) == names.all_distinct(name => name)

  var seen = Set<Text>()
  for done, name in names {
    invariant every other in seen { names[..done].has(other) }

    if seen.has(name) { return name }
    seen.add(name)
  }

  none
}

// Whether the total for all blocks fits in an Int, given an amount per block for each region.
internal fn total_fits(regions: [Region], per_block: [Positive]) -> Bool {
  proved require per_block.size == regions.size
  claim result == (total_for(regions, per_block) <= Int.max_value())

  var total: i128 = 0
  for at, region in regions {
    invariant total == total_for(regions[..at], per_block) <= Int.max_value()

    proof total_covers_first(regions, per_block, at + 1)
    total += i128(region.supply) * per_block[at]
    if total > Int.max_value() { return false }
  }

  true
}

pub spec fn total_for(regions: [Region], per_block: [Int]) -> Int {
  range_list(0, regions.size)
    .sum(at => (regions.get(at)?.supply else 0) * (per_block.get(at) else 0))
}

proof fn total_covers_first(regions: [Region], per_block: [Int], count: Int) {
  require 0 <= count <= regions.size, every amount in per_block { amount >= 0 }
  claim total_for(regions[..count], per_block) <= total_for(regions, per_block)

  prove total_for(regions[..count], per_block)
    == range_list(0, count).sum(at => (regions.get(at)?.supply else 0) * (per_block.get(at) else 0))
}

pub proof fn total_covers_each(regions: [Region], per_block: [Int]) {
  require per_block.size == regions.size, every amount in per_block { amount >= 0 }
  claim every amount in per_block { amount <= total_for(regions, per_block) }
}

// A price and one increment, rounded up to a whole unit.
pub spec fn raised_once(price: Int, increment_percent: Int) -> Int {
  (price * (100 + increment_percent)).ceil_div(100)
}

// The same for code, where the result may not fit in an Int.
fn add_increment(price: Price, increment_percent: Positive) -> i128 {
  price + (i128(price) * increment_percent + 99) / 100
}

// The clock price of a round that starts at `start`: one increment higher, to the nearest step.
// Halfway rounds up. It's never less than the first step above `start`, or a coarse step would hold
// a price still for ever, or lower it.
pub spec fn clock_above(start: Int, increment_percent: Int, step: Positive) -> Int {
  nearest = (2 * raised_once(start, increment_percent) + step) / (2 * step)
  max(nearest, start / step + 1) * step
}

// The same for code, where the result may not fit in an Int.
internal fn wide_clock_price(start: Price, increment_percent: Positive, step: Positive) -> i128 {
  claim result == clock_above(start, increment_percent, step)

  raised = add_increment(start, increment_percent)
  if step == 1 { return raised }  // Plans call this for each block, and dividing is slow.

  nearest = (raised + step / 2) / step
  max(nearest, i128(start / step) + 1) * step
}

// The highest price of a round that starts at `start`, or none if it doesn't fit in an Int.
internal fn clock_price(start: Price, increment_percent: Positive, step: Positive) -> Price? {
  spec exact = clock_above(start, increment_percent, step)

  claim if result is some(clock) { start < clock == exact } else { exact > Int.max_value() }

  // It's a multiple of the step, and within half a step of one increment's rise. It's only higher
  // than that if one step less would be no rise at all.
  claim if result is some(clock) {
    rounded_by = clock - raised_once(start, increment_percent)
    clock % step == 0
      and -step < 2 * rounded_by
      and (2 * rounded_by <= step or clock - step <= start)
  }

  // With a step of 1, it's the increment, rounded up to a whole unit.
  claim if step == 1 and result is some(clock) {
    (clock - start - 1) * 100 < start * increment_percent <= (clock - start) * 100
  }

  clock = wide_clock_price(start, increment_percent, step)
  if clock > Int.max_value() { none } else { Int(clock) }
}

// The clock prices of a round that starts at these prices, with one for each region.
pub spec fn Rules.clocks_above(self, starts: [Price]) -> [Int] {
  range_list(0, @regions.size).map(at => {
    clock_above(starts.get(at) else 0, @increment_percent, @regions.get(at)?.price_step else 1)
  })
}

// The eligibility that's left to a bidder whose accepted demand uses `activity` points.
internal fn next_eligibility(
  eligibility: Count,
  activity: Count,
  activity_percent: Percent,
) -> Count {
  spec is_active = activity * 100 >= eligibility * activity_percent

  claim if is_active { result == eligibility } else { result < eligibility }
  claim if not is_active { result == activity * 100 / activity_percent }

  // A bidder never loses the right to what it already holds.
  claim if activity <= eligibility { activity <= result }

  // Rounding up would let a small bidder hold back for free.
  Int(min(i128(eligibility), i128(activity) * 100 / activity_percent))
}
