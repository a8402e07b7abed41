import ./helpers { add, bidder, plan_of, region, rules_for }

fn three_bidders(eligibility_of_cy: Count = 1) -> Rules {
  bidders = [bidder("ann", 2), bidder("bo", 2), bidder("cy", eligibility_of_cy)]
  rules_for([region("north", 2)], bidders, activity_percent: 50)
}

// Ann and Bo have plans, and Cy has none.
fn two_plans() -> Plans {
  Map.of_pairs([("ann", plan_of([("north", [200, 125])])), ("bo", plan_of([("north", [150])]))])
}

test "a named bidder bids as written, and one that's left out by its plan" {
  var rehearsal = Rehearsal.new(three_bidders(), two_plans())
  first = rehearsal.play(Map.of_pairs([("bo", [add("north", 2)]), ("cy", [add("north", 1)])]))
  expect first.by_plan.keys() == [0]
  expect first.report.accounts.map(account => account.blocks) == [2, 2, 1]

  // Ann's plan has nothing to change, which isn't silence. Bo's would give up a block.
  second = rehearsal.play(Map.of_pairs([("bo", [])]))
  expect second.by_plan.keys() == [0]
  expect second.report.accounts.map(account => account.blocks) == [2, 2, 0]

  third = rehearsal.play(Map())
  expect third.by_plan.keys() == [0, 1]
  expect third.report.accounts.map(account => account.blocks) == [2, 1, 0]
}

test "a refused round changes nothing" {
  var rehearsal = Rehearsal.new(three_bidders(), two_plans())
  before = copy rehearsal
  expect rehearsal.play(Map.of_pairs([("bo", [add("north", 3)])])) fails RoundError.bad_bids(
    "bo",
    _,
  )
  expect rehearsal.auction == before.auction and rehearsal.plans == before.plans
}

test "the rules are checked before the plans" {
  plans: Plans = Map.of_pairs([("di", plan_of([]))])
  expect Rehearsal.new(three_bidders(), plans) fails PlanError { bidder: "di", .. }
  expect Rehearsal.new(three_bidders(Int.max_value()), plans) fails RulesError.too_many_points
}

fn Rehearsal.prices_played_on(edit self) -> List<Int> {
  var prices = List<Int>()
  @play_on(played => prices.push(played.report.prices[0]))
  prices
}

test "play goes on to the close if every bidder has a plan or no eligibility" {
  var rehearsal = Rehearsal.new(three_bidders(eligibility_of_cy: 0), two_plans())
  expect rehearsal.prices_played_on() == [100, 110, 121, 125] and rehearsal.auction.is_closed
  expect rehearsal.prices_played_on() == []
}

test "play goes on to the close even if the nearest step is never above the price" {
  var rules = three_bidders(eligibility_of_cy: 0)
  rules.regions[0].price_step = each(100, 1000)
  var rehearsal = Rehearsal.new(rules, two_plans())
  expect rehearsal.prices_played_on() == [100, 125] and rehearsal.auction.is_closed
}

test "play waits for a bidder without a plan until its eligibility is gone" {
  var rehearsal = Rehearsal.new(three_bidders(), two_plans())
  expect rehearsal.prices_played_on() == []

  _ = rehearsal.play(Map.of_pairs([("cy", [add("north", 1)])]))
  expect rehearsal.prices_played_on() == []

  _ = rehearsal.play(Map())
  expect rehearsal.prices_played_on() == [121, 125] and rehearsal.auction.is_closed
}

test "play stops at a round whose prices grow too high" {
  plan = plan_of([("north", [Int.max_value() / 2, Int.max_value() / 2])])
  var rehearsal = Rehearsal.new(three_bidders(0), Map.of_pairs([("ann", plan), ("bo", plan)]))
  expect rehearsal.prices_played_on() fails RoundError.prices_too_high
  expect rehearsal.auction.rounds_played > 400 and not rehearsal.auction.is_closed
}

test "the blocks that are wanted but unsold are only known at the close" {
  var rehearsal = Rehearsal.new(three_bidders(), two_plans())
  expect rehearsal.wanted_but_unsold() is none

  _ = rehearsal.play(Map.of_pairs([("ann", [add("north", 1)]), ("bo", [])]))
  expect rehearsal.wanted_but_unsold() == [
    WantedBlock { bidder: 0, region: 0, value: 125, price: 100 },
    WantedBlock { bidder: 1, region: 0, value: 150, price: 100 },
  ]
}
