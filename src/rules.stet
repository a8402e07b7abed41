// The terms of an auction, which are fixed before it opens.
pub module

part clock, totals, proofs/rules

import json { Json }

pub type Count = Int where it >= 0
pub type Positive = Int where it >= 1
pub type Percent = Int where 1 <= it <= 100
pub type Name = Text where not it.is_blank(), "can't be blank"

// A whole number of currency units. It's never 0, since no percentage would raise that.
pub type Price = Positive

// Without a limit, bidders who trade places a block at a time could keep a round going for years.
pub const max_supply = 10_000

pub data Region is Json {
  name: Name,
  supply: Positive,  // How many identical blocks are for sale, up to `max_supply`.
  points: Positive,  // The eligibility points that each block takes up.
  opening_price: Price,
  cap: Count? = none,        // The most blocks that any one bidder may hold here.
  price_step: Positive = 1,  // Clock prices after the first round are multiples of this.
}

pub data Bidder is Json {
  name: Name,
  eligibility: Count,  // Its points in the first round.
  cap: Count? = none,  // The most blocks that it may hold in all regions together.
}

pub data Rules is Json {
  regions: List<Region>,
  bidders: List<Bidder>,
  increment_percent: Positive,  // How far a price can rise in one round, before it's rounded.
  activity_percent: Percent,  // How much of its eligibility a bidder has to use to keep all of it.
  seed: Int = 0,  // Decides the draws that break ties.
}

pub type RulesError =
  | too_many_blocks(region: Text)
  | repeated_region(Text)
  | repeated_bidder(Text)
  | too_many_points
  | prices_too_high

pub RulesError is Shown {
  fn text(self) -> Text {
    match self {
      :too_many_blocks(region) =>
        "{region} has more than the {max_supply} blocks that a region may have"
      :repeated_region(name) => "two regions are named {name}"
      :repeated_bidder(name) => "two bidders are named {name}"
      :too_many_points => "the points add up to more than {Int.max_value()}"
      :prices_too_high => "the opening prices of all blocks add up to more than {Int.max_value()}"
    }
  }
}

// Refuses too large a supply, names that would be ambiguous, and totals that wouldn't fit in an
// Int. No demand can exceed the bidders' points, and no request can use more than the regions'
// points.
pub fn Rules.validate(self) fails RulesError {
  claim succeeds == @is_valid()

  if @regions.first_where(region => region.supply > max_supply) is some(region) {
    fail RulesError.too_many_blocks(region.name)
  }

  if first_repeat(@regions.map(region => region.name)) is some(name) {
    fail RulesError.repeated_region(name)
  }

  if first_repeat(@bidders.map(bidder => bidder.name)) is some(name) {
    fail RulesError.repeated_bidder(name)
  }

  if @bidders.sum(bidder => i128(bidder.eligibility)) > Int.max_value()
      or not total_fits(@regions, @regions.map(region => region.points)) {
    fail RulesError.too_many_points
  }

  if not total_fits(@regions, @regions.map(region => region.opening_price)) {
    fail RulesError.prices_too_high
  }
}

pub spec fn Rules.is_valid(self) -> Bool {
  @has_distinct_names()
    and (every region in @regions { region.supply <= 10_000 })
    and @bidders.sum(bidder => bidder.eligibility) <= Int.max_value()
    and total_for(@regions, @regions.map(region => region.points)) <= Int.max_value()
    and total_for(@regions, @regions.map(region => region.opening_price)) <= Int.max_value()
}

pub spec fn Rules.has_distinct_names(self) -> Bool {
  @regions.all_distinct(region => region.name) and @bidders.all_distinct(bidder => bidder.name)
}

fn first_repeat(names: [Name]) -> Text? {
  claim (result is none) == names.all_distinct(name => name)

  var seen = Set<Text>()
  for done, name in names {
    invariant every other in seen { names[..done].has(other) }

    if seen.has(name) { return name }
    seen.add(name)
  }

  none
}
