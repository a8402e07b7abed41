// What blocks are worth to a bidder and what it may spend, and the checks on that.
pub module

import json { Json }
import ./rules { Count, Name, Positive, Rules }

pub data Plan is Json {
  // Under a region's name, what its first, second and later blocks are worth. Any others are worth
  // nothing.
  values: Map<Text, List<Positive>>,
  budget: Positive? = none,
}

// Each plan, under its bidder's name.
pub type Plans = Map<Text, Plan>

pub type PlanProblem =
  | unknown_bidder
  | unknown_region(Text)
  | values_rise(region: Text)
  | worth_too_much

pub data PlanError { bidder: Text, problem: PlanProblem }

pub PlanError is Shown {
  fn text(self) -> Text {
    match @problem {
      :unknown_bidder => "there's no bidder named {@bidder}"
      :unknown_region(name) => "{@bidder}: there's no region named {name}"
      :values_rise(region) => "{@bidder}: its values in {region} rise"
      :worth_too_much => "{@bidder}: its values add up to more than {Int.max_value()}"
    }
  }
}

// A plan that has been checked against the rules.
pub type CheckedPlan {
  pub readonly values: List<List<Positive>>,  // For each region, in the order of the rules.
  pub readonly budget: Positive?,
}

// What a region's nth block is worth, counting from 1.
internal fn CheckedPlan.value(self, region: Size, nth: Positive) -> Count {
  @values[region].get(nth - 1) else 0
}

// What these blocks are worth together, given how many there are in each region.
internal fn CheckedPlan.worth(self, held: [Count]) -> Count {
  var total: Count = 0
  for region, values in @values {
    total += values.first_items(held[region]).sum(value => Int(value))
  }

  total
}

internal fn CheckedPlan.can_afford(self, amount: i128) -> Bool {
  if @budget is some(budget) { amount <= budget } else { true }
}

// Each bidder's plan, or none if it has none, in the order of the rules.
internal fn check_plans(plans: Plans, rules: Rules) -> List<CheckedPlan?> fails PlanError {
  bidders = Set.of(rules.bidders.map(bidder => bidder.name))
  regions = Set.of(rules.regions.map(region => region.name))
  for bidder, plan in plans {
    if not bidders.has(bidder) { fail PlanError { bidder, problem: :unknown_bidder } }
    plan.validate(regions) catch problem { fail PlanError { bidder, problem } }
  }

  rules.bidders.map(bidder => plans.get(bidder.name).map(plan => CheckedPlan {
    values: rules.regions.map(region => plan.values.get(region.name) else []),
    budget: plan.budget,
  }))
}

// The limit on the total is what keeps the worth of any blocks within an Int.
fn Plan.validate(self, regions: Set<Name>) fails PlanProblem {
  var total: i128 = 0
  for region, values in @values {
    if not regions.has(region) { fail PlanProblem.unknown_region(region) }
    for at in 1..values.size {
      if values[at] > values[at - 1] { fail PlanProblem.values_rise(region) }
    }

    total += values.sum(value => i128(value))
  }

  if total > Int.max_value() { fail PlanProblem.worth_too_much }
}
