import ./helpers { add, plan_of, reduce }
import ./plans { Plan, check_plans }
import ./rules { Bidder, Region }

// One bidder in two regions, where prices run from 100 to 110 unless a test changes them.
data Scene {
  north: Region = Region { name: "north", supply: 3, points: 1, opening_price: 1 },
  south: Region = Region { name: "south", supply: 3, points: 1, opening_price: 1 },
  range: PriceRange = PriceRange { start: 100, clock: 110 },
  increment_percent: Positive = 10,
  held: List<Count> = [0, 0],
  eligibility: Count = 100,
  cap: Count? = none,
}

fn Scene.rules(self) -> Rules {
  Rules {
    regions: [@north, @south],
    bidders: [Bidder { name: "ann", eligibility: @eligibility, cap: @cap }],
    increment_percent: @increment_percent,
    activity_percent: 80,
  }
}

fn Scene.account(self) -> Account {
  activity = @held[0] * @north.points + @held[1] * @south.points
  Account { held: @held, blocks: @held.sum(), activity, eligibility: @eligibility, cap: @cap }
}

fn Scene.checked(self, take plan: Plan) -> CheckedPlan {
  check_plans(Map.of_pairs([("ann", plan)]), @rules())[0] else panic("ann has a plan")
}

fn Scene.chosen(self, take plan: Plan) -> List<Count> {
  var risk = Risk.new(@held, [@range, @range])
  choose_blocks(@checked(plan), @account(), @rules(), [@range, @range], edit risk)
}

test "a block is chosen if it's worth at least its clock price" {
  expect Scene {}.chosen(plan_of([("north", [200, 110, 109])])) == [2, 0]
}

test "choices keep within the supply, both caps and eligibility" {
  plan = plan_of([("north", [300, 300, 300, 300]), ("south", [200, 200])])
  expect Scene {}.chosen(plan) == [3, 2]
  expect Scene { north: Region { ..Scene {}.north, cap: 1 } }.chosen(plan) == [1, 2]
  expect Scene { cap: 4 }.chosen(plan) == [3, 1]
  expect Scene { eligibility: 2 }.chosen(plan) == [2, 0]
}

test "the best surplus per point goes first, and a tie goes to the earlier region" {
  scene = Scene { north: Region { ..Scene {}.north, points: 3 }, cap: 1 }
  expect scene.chosen(plan_of([("south", [120]), ("north", [139])])) == [0, 1]
  expect scene.chosen(plan_of([("south", [120]), ("north", [140])])) == [1, 0]
}

test "surpluses are compared exactly, however large" {
  huge = 1_000_000_000_000_000_000
  scene = Scene {
    north: Region { ..Scene {}.north, points: huge },
    south: Region { ..Scene {}.south, points: huge + 1 },
    eligibility: huge + 1,
  }

  expect scene.chosen(plan_of([("north", [109 + huge]), ("south", [110 + huge])])) == [0, 1]
}

test "a block that doesn't fit is passed over for a later one that does" {
  scene = Scene { north: Region { ..Scene {}.north, points: 3 }, eligibility: 4 }
  expect scene.chosen(plan_of([("north", [900, 900]), ("south", [120, 120])])) == [1, 1]
}

test "the budget has to cover what's held, which may not be let go" {
  (budget, chosen) = each((309, 0), (310, 1))
  expect Scene { held: [0, 2] }.chosen(plan_of([("north", [500])], budget)) == [chosen, 0]
}

test "the budget has to cover a rise in each earlier choice, rounded up block by block" {
  scene = Scene { range: PriceRange { start: 101, clock: 101 } }
  (budget, chosen) = each((112 + 112 + 100, 2), (112 + 112 + 101, 3))
  expect scene.chosen(plan_of([("north", [500, 500, 500])], budget)) == [chosen, 0]
}

test "the rise that the budget has to cover goes by the step of the earlier choice's region" {
  // One increment makes 110 into 121. The nearest multiple of 100 would be a fall, so it's 200.
  (price_step, next_clock) = each((10, 120), (25, 125), (100, 200))
  scene = Scene {
    north: Region { ..Scene {}.north, price_step },
    south: Region { ..Scene {}.south, price_step: 55 },
  }

  (budget, chosen) = each((next_clock + 109, 0), (next_clock + 110, 1))
  expect scene.chosen(plan_of([("north", [500]), ("south", [400])], budget)) == [1, chosen]
}

test "having no budget isn't the same as having the largest" {
  scene = Scene { increment_percent: Int.max_value() }
  expect scene.chosen(plan_of([("north", [500, 500, 500])])) == [3, 0]
  expect scene.chosen(plan_of([("north", [500, 500, 500])], Int.max_value())) == [1, 0]
}

fn Scene.bids(self, take plan: Plan) -> List<Bid> {
  plan_bids(@checked(plan), @account(), @rules(), [@range, @range])
}

test "a plan adds what it lacks in one bid, and leaves alone what it still wants" {
  plan = plan_of([("south", [900, 900, 900]), ("north", [200, 200])])
  expect Scene { held: [0, 1] }.bids(plan) == [add("north", 2), add("south", 2)]
  expect Scene { held: [2, 3] }.bids(plan) == []
}

test "blocks are given up last first, at their values, with one bid for each price" {
  expect Scene { held: [3, 3] }.bids(plan_of([("north", [107, 103, 103]), ("south", [200, 99])]))
    == [reduce("north", 2, 103), reduce("north", 1, 107), reduce("south", 2, 100)]
}

test "a block that gives way to a better one is given up at the clock price" {
  expect Scene { held: [1, 0], cap: 1 }.bids(plan_of([("north", [200]), ("south", [300])]))
    == [reduce("north", 1, 110), add("south", 1)]
}

test "a reduction's price is one that the budget covers for every block up to it" {
  expect Scene { held: [3, 0] }.bids(plan_of([("north", [109, 109, 109])], budget: 314))
    == [reduce("north", 1, 104), reduce("north", 2, 109)]
}

test "an earlier region's reductions use up the budget first" {
  expect Scene { held: [1, 1] }.bids(plan_of([("north", [106]), ("south", [109])], budget: 208))
    == [reduce("north", 1, 106), reduce("south", 1, 102)]
}

test "a bidder that already owes more than its budget gives up everything at the start prices" {
  expect Scene { held: [3, 0] }.bids(
    plan_of([("north", [500, 500]), ("south", [500])], budget: 299)
  ) == [reduce("north", 3, 100)]
}
