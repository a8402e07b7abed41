// Short ways to write bids and plans.
import ./bids { Addition, Bid, Reduction, Switch }
import ./plans { Plan }
import ./rules { Positive, Price }

pub fn add(region: Str, blocks: Positive) -> Bid { :add(Addition { region, blocks }) }

pub fn reduce(region: Str, blocks: Positive, price: Price) -> Bid {
  :reduce(Reduction { region, blocks, price })
}

pub fn switch(from: Str, to: Str, blocks: Positive, price: Price) -> Bid {
  :switch(Switch { from, to, blocks, price })
}

pub fn plan_of(take values: List<(Text, List<Positive>)>, budget: Positive? = none) -> Plan {
  Plan { values: Map.of_pairs(values), budget }
}
