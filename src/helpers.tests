// Short ways to write rules, bids and plans.
import ./bids { Addition, Bid, Reduction, Switch }
import ./plans { Plan }
import ./rules { Bidder, Count, Name, Percent, Positive, Price, Region, Rules }

pub fn region(
  name: Name,
  supply: Positive,
  points: Positive = 1,
  opening_price: Price = 100,
  cap: Count? = none,
  price_step: Positive = 1,
) -> Region {
  Region { name, supply, points, opening_price, cap, price_step }
}

pub fn bidder(name: Name, eligibility: Count, cap: Count? = none) -> Bidder {
  Bidder { name, eligibility, cap }
}

pub fn rules_for(
  take regions: List<Region>,
  take bidders: List<Bidder>,
  increment_percent: Positive = 10,
  activity_percent: Percent = 80,
  seed: Int = 0,
) -> Rules {
  Rules { regions, bidders, increment_percent, activity_percent, seed }
}

pub fn add(region: Str, blocks: Positive) -> Bid { :add(Addition { region, blocks }) }

pub fn reduce(region: Str, blocks: Positive, price: Price) -> Bid {
  :reduce(Reduction { region, blocks, price })
}

pub fn switch(from: Str, to: Str, blocks: Positive, price: Price) -> Bid {
  :switch(Switch { from, to, blocks, price })
}

pub fn plan_of(take values: List<(Text, List<Positive>)>, budget: Positive? = none) -> Plan {
  Plan { values: Map.of_pairs(values), budget }
}
