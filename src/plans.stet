// What blocks are worth to a bidder and what it may spend, and the checks on that.
pub module

import json { Json }
import ./auction { cost_of }
import ./book { is_under }
import ./rules { Count, Name, Positive, Price, Region, Rules }

pub data Plan is Json {
  // Under a region's name, what its first, second and later blocks are worth. Any others are worth
  // nothing.
  values: Map<Text, List<Positive>>,
  budget: Positive? = none,
}

// Each plan, under its bidder's name.
pub type Plans = Map<Text, Plan>

pub type PlanProblem =
  | unknown_bidder
  | unknown_region(Text)
  | values_rise(region: Text)
  | worth_too_much

pub data PlanError { bidder: Text, problem: PlanProblem }

pub PlanError is Shown {
  fn text(self) -> Text {
    match @problem {
      :unknown_bidder => "there's no bidder named {@bidder}"
      :unknown_region(name) => "{@bidder}: there's no region named {name}"
      :values_rise(region) => "{@bidder}: its values in {region} rise"
      :worth_too_much => "{@bidder}: its values add up to more than {Int.max_value()}"
    }
  }
}

// A plan that has been checked against the rules.
pub type CheckedPlan {
  pub readonly values: List<List<Positive>>,  // For each region, in the order of the rules.
  pub readonly budget: Positive?,
}
  claim every listed in @values { never_rises(listed) }

spec fn never_rises(values: [Positive]) -> Bool {
  every later in 0..values.size {
    every earlier in 0..later { values[earlier] >= values[later] }
  }
}

// What a region's nth block is worth, counting from 1.
internal fn CheckedPlan.value(self, region: Size, nth: Positive) -> Count {
  @values[region].get(nth - 1) else 0
}

// What these blocks are worth together, given how many there are in each region.
internal fn CheckedPlan.worth(self, held: [Count]) -> Count {
  var total: Count = 0
  for region, values in @values {
    total += values.first_items(held[region]).sum(value => Int(value))
  }

  total
}

internal fn CheckedPlan.can_afford(self, amount: i128) -> Bool {
  if @budget is some(budget) { amount <= budget } else { true }
}

// Each bidder's plan, or none if it has none, in the order of the rules.
internal fn check_plans(plans: Plans, rules: Rules) -> List<CheckedPlan?> fails PlanError {
  claim succeeds == are_valid_plans(plans, rules)
  claim if succeeds { are_plans_for(result, plans, rules) }

  bidders = Set.of(rules.bidders.map(bidder => bidder.name))
  regions = Set.of(rules.regions.map(region => region.name))
  for bidder, plan in plans {
    if not bidders.has(bidder) { fail PlanError { bidder, problem: :unknown_bidder } }
    plan.validate(regions) catch problem { fail PlanError { bidder, problem } }
  }

  rules.bidders.map(bidder => plans.get(bidder.name).map(plan => CheckedPlan {
    values: rules.regions.map(region => plan.values.get(region.name) else []),
    budget: plan.budget,
  }))
}

// The limit on the total is what keeps the worth of any blocks within an Int.
fn Plan.validate(self, regions: Set<Name>) fails PlanProblem {
  claim succeeds == (@has_valid_values() and every name, _ in @values { regions.has(name) })

  var total: i128 = 0
  for region, values in @values {
    if not regions.has(region) { fail PlanProblem.unknown_region(region) }
    for at in 1..values.size {
      if values[at] > values[at - 1] { fail PlanProblem.values_rise(region) }
    }

    total += values.sum(value => i128(value))
  }

  if total > Int.max_value() { fail PlanProblem.worth_too_much }
}

// Whether these blocks cost no more than the budget, and none of them more than its value.
pub spec fn CheckedPlan.covers(self, held: [Count], prices: [Price]) -> Bool {
  is_under(cost_of(held, prices), @budget)
    and every at, blocks in held { @is_worth(at, blocks, prices.get(at) else 0) }
}

// Whether each of a region's first blocks is worth at least this price.
pub spec fn CheckedPlan.is_worth(self, region: Int, blocks: Int, price: Int) -> Bool {
  listed = @values.get(region) else return blocks <= 0
  every at in 0..blocks { price <= (listed.get(at) else 0) }
}

pub spec fn are_valid_plans(plans: Plans, rules: Rules) -> Bool {
  every name, plan in plans {
    (any bidder in rules.bidders { bidder.name == name })
      and (every listed, _ in plan.values {
        any region in rules.regions { region.name == listed }
      })
      and plan.has_valid_values()
  }
}

spec fn Plan.has_valid_values(self) -> Bool {
  (every _, listed in @values { never_rises(listed) })
    and @values.values().sum(listed => listed.sum()) <= Int.max_value()
}

// Whether each bidder has just the plan that's under its name, with the same values and budget.
pub spec fn are_plans_for(checked: [CheckedPlan?], plans: Plans, rules: Rules) -> Bool {
  checked.size == rules.bidders.size and every at, bidder in rules.bidders {
    if plans.get(bidder.name) is some(plan) {
      checked[at] is some(own) and own.is_same_as(plan, rules.regions)
    } else {
      checked[at] is none
    }
  }
}

spec fn CheckedPlan.is_same_as(self, plan: Plan, regions: [Region]) -> Bool {
  @budget == plan.budget
    and @values.size == regions.size
    and every at, region in regions { @values[at] == (plan.values.get(region.name) else []) }
}
