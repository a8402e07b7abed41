import ./helpers { plan_of }
import ./rules { Bidder, Region }

fn check_one(bidder: Str, take plan: Plan) -> List<CheckedPlan?> {
  check_plans(Map.of_pairs([(bidder, plan)]), Rules {
    regions: ["north", "south"].map(name => Region {
      name,
      supply: 2,
      points: 1,
      opening_price: 9,
    }),
    bidders: ["ann", "bo"].map(name => Bidder { name, eligibility: 4 }),
    increment_percent: 10,
    activity_percent: 80,
  })
}

test "plans and their values are put in the order of the rules" {
  expect check_one("bo", plan_of([("south", [30, 30, 20])], budget: 50))
    == [none, CheckedPlan { values: [[], [30, 30, 20]], budget: 50 }]
  expect check_one("ann", plan_of([("north", [])]))
    == [CheckedPlan { values: [[], []], budget: none }, none]
}

test "a plan can only name a bidder and regions of the rules" {
  expect check_one("cy", plan_of([])) fails PlanError { bidder: "cy", problem: :unknown_bidder }
  expect check_one("bo", plan_of([("north", [5]), ("west", [])])) fails PlanError {
    bidder: "bo",
    problem: :unknown_region("west"),
  }
}

test "values can't rise, even beyond the supply" {
  values: List<Positive> = each([5, 6], [9, 5, 6], [9, 9, 9, 10])
  expect check_one("bo", plan_of([("north", [5]), ("south", values)])) fails PlanError {
    bidder: "bo",
    problem: :values_rise("south"),
  }
}

test "a plan's values have to fit in an Int all together" {
  most = Int.max_value()
  _ = check_one("bo", plan_of([("north", [most - 2, 1]), ("south", [1])]))

  plan = each(
    plan_of([("north", [most - 2, 1]), ("south", [2])]),
    plan_of([("north", [most - 1, 1, 1])]),
    plan_of([("north", [most, most, most])]),
  )
  expect check_one("bo", plan) fails PlanError { bidder: "bo", problem: :worth_too_much }
}
