import ./helpers { add, reduce, switch }
import ./rules { Bidder, Region }

fn small_rules() -> Rules {
  Rules {
    regions: [
      Region { name: "north", supply: 2, points: 2, opening_price: 100 },
      Region { name: "south", supply: 2, points: 1, opening_price: 50 },
    ],
    bidders: [Bidder { name: "ann", eligibility: 6 }, Bidder { name: "bo", eligibility: 4 }],
    increment_percent: 10,
    activity_percent: 80,
  }
}

fn Auction.play_both(edit self, take ann: List<Bid>, take bo: List<Bid>) -> RoundReport {
  @play(Map.of_pairs([("ann", ann), ("bo", bo)]))
}

// Both bidders have asked for both of north's blocks.
fn contested(take rules: Rules = small_rules()) -> Auction {
  var auction = Auction.new(rules)
  _ = auction.play_both([add("north", 2)], [add("north", 2)])
  auction
}

test "the first round is at the opening prices, and costs idle points" {
  var auction = Auction.new(small_rules())
  report = auction.play_both([add("north", 2)], [add("north", 2)])
  expect report.number == 1 and report.demand == [4, 0] and report.prices == [100, 50]
  expect report.accounts.map(account => account.eligibility) == [5, 4]
  expect auction.ranges
    == [PriceRange { start: 100, clock: 110 }, PriceRange { start: 50, clock: 55 }]
}

test "only a region with excess demand rises" {
  var auction = contested()
  expect auction.play_both([], []).prices == [110, 50]
  expect auction.play_both([], []).prices == [121, 50]
  expect not auction.is_closed
}

test "the auction closes where demand meets supply" {
  var auction = contested()
  report = auction.play_both([reduce("north", 2, 107)], [switch("north", "south", 1, 102)])
  expect report.accounts.map(account => account.held) == [[1, 0], [1, 1]]
  expect report.prices == [107, 50] and auction.is_closed
  expect auction.play_both([], []) fails RoundError.closed
}

test "a silent bidder leaves at the start price, as far as it can" {
  var auction = contested()
  report = auction.play(Map())
  expect report.demand == [2, 0] and report.prices == [100, 50]
  expect report.orders.map(order => order.accepted) == [2, 0]
}

test "a switch can't count on the points of a reduction, which may be held back" {
  var auction = Auction.new(Rules {
    ..small_rules(),
    regions: small_rules().regions
      + [Region { name: "west", supply: 1, points: 1, opening_price: 10 }],
    activity_percent: 100,
  })

  _ = auction.play_both([add("south", 2), add("west", 1)], [add("south", 2)])
  expect auction.play_both(
    [reduce("west", 1, 10), switch("south", "north", 1, 51)],
    [],
  ) fails RoundError.bad_bids("ann", :over_spare_points(1, 0))
}

// North, south and west have one block each, and south's takes two points.
fn three_blocks() -> Auction {
  Auction.new(Rules {
    regions: [
      Region { name: "north", supply: 1, points: 1, opening_price: 100 },
      Region { name: "south", supply: 1, points: 2, opening_price: 100 },
      Region { name: "west", supply: 1, points: 1, opening_price: 100 },
    ],
    bidders: ["ann", "bo"].map(name => Bidder { name, eligibility: 2 }),
    increment_percent: 10,
    activity_percent: 100,
  })
}

test "an upward switch can't count on the points that a downward one frees" {
  var auction = Auction.new(Rules {
    ..small_rules(),
    regions: List.filled_by(4, at => Region {
      name: "{at}",
      supply: 1,
      points: at + 1,
      opening_price: 100,
    }),
    activity_percent: 100,
  })

  _ = auction.play_both([add("0", 1), add("3", 1)], [add("0", 1)])
  expect auction.play_both(
    [switch("3", "1", 1, 100), switch("0", "2", 1, 101)],
    [],
  ) fails RoundError.bad_bids("ann", :over_spare_points(2, 0))
}

test "a switch that's held back in part pays no more than its price" {
  var auction = Auction.new(Rules { ..small_rules(), activity_percent: 25 })
  _ = auction.play_both([add("south", 2)], [add("south", 1)])
  report = auction.play_both([switch("south", "north", 2, 51)], [reduce("south", 1, 54)])
  expect report.orders.map(order => (order.accepted, order.obstacle))
    == [(1, :supply), (0, :supply)]
  expect auction.outcome()?.winners.first() == Winner { bidder: 0, held: [1, 1], payment: 151 }
}

test "a bidder that bids all its points loses those that its accepted demand leaves idle" {
  var auction = three_blocks()
  _ = auction.play_both([add("north", 1), add("west", 1)], [add("north", 1)])
  report = auction.play_both([reduce("north", 1, 101), reduce("west", 1, 101), add("south", 1)], [])
  expect report.accounts[0].held == [0, 0, 1] and report.accounts[0].eligibility == 1
}

test "two bidders can trade places a block at a time, by switches or by reductions and additions" {
  supply = 1000
  var auction = Auction.new(Rules {
    ..small_rules(),
    regions: ["north", "south"].map(name => Region { name, supply, points: 1, opening_price: 100 }),
    bidders: ["ann", "bo"].map(name => Bidder { name, eligibility: supply + 1 }),
    activity_percent: 100,
  })

  _ = auction.play_both([add("north", supply)], [add("south", supply), add("north", 1)])
  ann: List<Bid> = each(
    [switch("north", "south", supply, 101)],
    [reduce("north", supply, 101), add("south", supply)],
  )

  report = auction.play_both(ann, [switch("south", "north", supply - 1, 101)])
  expect report.accounts.map(account => account.held) == [[0, supply], [supply, 1]]
}

test "an addition ties with a switch at the start price, so the one listed first goes first" {
  var auction = Auction.new(Rules {
    ..small_rules(),
    regions: small_rules().regions
      + [("west", 2), ("east", 2), ("isles", 1)].map(((name, points)) => Region {
        name,
        supply: 1,
        points,
        opening_price: 10,
      }),
    bidders: [Bidder { name: "ann", eligibility: 5 }, Bidder { name: "bo", eligibility: 4 }],
    activity_percent: 50,
  })

  _ = auction.play_both([add("north", 1), add("west", 1)], [add("north", 2)])

  // Ann has one spare point, and west won't let her go. East needs the switch to free another
  // before isles takes that one.
  east = add("east", 1)
  isles = add("isles", 1)
  (first, second, third, held) = each(
    (switch("north", "south", 1, 100), east, isles, [0, 1, 1, 1, 0]),
    (east, isles, switch("north", "south", 1, 100), [0, 1, 1, 0, 1]),
    (switch("north", "south", 1, 101), east, isles, [0, 1, 1, 0, 1]),
  )

  report = auction.play_both([first, second, third, reduce("west", 1, 10)], [])
  expect report.accounts[0].held == held
}

test "the seed decides ties, and the order in which bids arrive doesn't" {
  var wins = 0
  leave: List<Bid> = [reduce("north", 2, 105)]
  for seed in 0..100 {
    var auction = contested(Rules { ..small_rules(), seed }), other = copy auction
    report = auction.play_both(leave, leave)
    expect other.play(Map.of_pairs([("bo", leave), ("ann", leave)])) == report
    expect report.accounts[report.draw[0]].blocks == 0
    if report.draw[0] == 0 { wins += 1 }
  }

  expect 35 <= wins <= 65
}

test "each round has a draw of its own, which owes nothing to the one before" {
  var auction = contested(Rules { ..small_rules(), increment_percent: 1, seed: each(0, 1, -7) })
  firsts = List.filled_by(401, _ => auction.play_both([], []).draw[0])

  // Each of the four ways for one draw to follow another should come up about 100 times.
  var pairs = Map<(Size, Size), Int>()
  for round in 1..firsts.size { pairs.increment((firsts[round - 1], firsts[round])) }
  expect pairs.size == 4 and pairs.all((_, times) => 70 <= times <= 130)
}

test "each of many bidders is as likely to draw any place" {
  bidders = List.filled_by(6, at => Bidder { name: "bidder {at}", eligibility: 1 })
  var places = Map<(Size, Size), Int>()
  for seed in 0..1200 {
    var auction = Auction.new(Rules { ..small_rules(), bidders, seed })
    for place, bidder in auction.play(Map()).draw { places.increment((place, bidder)) }
  }

  // Each bidder should have each place about 200 times.
  expect places.size == 36 and places.all((_, times) => 150 <= times <= 250)
}

test "a tie goes by its own round's draw, so nobody wins it in every round" {
  var auction = contested(), leavers = Set<Size>()
  for _ in 0..20 {
    leave: List<Bid> = [reduce("north", 2, auction.ranges[0].clock)]
    var trial = copy auction
    report = trial.play_both(leave, leave)
    expect report.accounts[report.draw[0]].blocks == 0
    leavers.add(report.draw[0])

    // The bids have no say in the draw.
    expect auction.play_both([], []).draw == report.draw
  }

  expect leavers.size == 2
}

test "a refused round can be corrected" {
  var auction = contested()
  expect auction.play(Map.of_pairs([("cy", List<Bid>())])) fails RoundError.unknown_bidder("cy")
  expect auction.play_both([reduce("north", 1, 100)], [add("south", 1)]) fails RoundError.bad_bids(
    "bo",
    :over_eligibility(5, 4),
  )
  expect auction.play_both([reduce("north", 1, 100)], []).number == 2
}

test "prices that would outgrow an Int are refused" {
  // The first makes one block's price too high, and the second only the total for two.
  increment_percent = each(40_000_000_000, 25_000_000_000)
  var auction = contested(Rules { ..small_rules(), increment_percent })
  expect auction.play_both([], []) fails RoundError.prices_too_high
  expect auction.play_both([reduce("north", 2, 200)], []).prices == [200, 50]
}

fn contested_in_steps(price_step: Positive) -> Auction {
  var rules = small_rules()
  rules.regions[0].price_step = price_step
  contested(rules)
}

test "a price rises in every round of excess demand, however coarse its step" {
  (step, prices) = each((25, [125, 150, 175]), (70, [140, 210, 280]), (500, [500, 1000, 1500]))
  var auction = contested_in_steps(step)
  for price in prices { expect auction.play_both([], []).prices == [price, 50] }
}

test "price order goes by the range up to the rounded clock price" {
  var rules = small_rules()
  rules.regions[0].price_step = 120
  var auction = Auction.new(rules)
  _ = auction.play_both([add("north", 2), add("south", 1)], [add("north", 1)])

  // 107 is 7/20 of the way to 120, where it would be 7/10 of the way to 110. 52 is 2/5 of its way.
  report = auction.play_both([reduce("south", 1, 52), reduce("north", 1, 107)], [])
  expect report.orders.map(order => order.price) == [107, 52]
}

test "prices are refused if it's their step that makes the total outgrow an Int" {
  half = Int.max_value() / 2
  expect contested_in_steps(half - 55).ranges[0].clock == half - 55
  expect contested_in_steps(half - 54) fails RoundError.prices_too_high
}

test "an auction with nobody in it closes at once" {
  var auction = Auction.new(Rules { ..small_rules(), bidders: [] })
  expect auction.play(Map()).demand == [0, 0] and auction.is_closed
}

test "winners pay the final prices, and what nobody wanted is unsold" {
  var auction = contested()
  expect auction.outcome() is none
  _ = auction.play_both([reduce("north", 2, 107)], [switch("north", "south", 1, 102)])
  expect auction.outcome() == Outcome {
    winners: [
      Winner { bidder: 0, held: [1, 0], payment: 107 },
      Winner { bidder: 1, held: [1, 1], payment: 157 },
    ],
    prices: [107, 50],
    unsold: [0, 1],
  }
}

test "a bidder that ends with nothing isn't a winner" {
  var auction = contested()
  _ = auction.play_both([reduce("north", 2, 104)], [])
  expect auction.outcome()?.winners == [Winner { bidder: 1, held: [2, 0], payment: 208 }]
}

// Ann's switches free points but none of her cap, and her reductions free the cap but few points.
test "additions that lack the cap and points by turns are accepted once they have both" {
  points = [("big", 10), ("mid", 2), ("old", 11), ("new", 1), ("east", 1), ("west", 1)]
  var auction = Auction.new(Rules {
    ..small_rules(),
    regions: points.map(((name, its)) => Region {
      name,
      supply: 10,
      points: its,
      opening_price: 1000,
    }),
    bidders: [
      Bidder { name: "ann", eligibility: 104, cap: 24 },
      Bidder { name: "bo", eligibility: 130 },
    ],
  })

  held = ["old", "east", "west"]
  _ = auction.play_both(held.map(name => add(name, 8)), held.map(name => add(name, 10)))

  var moves = List.filled(8, add("big", 1)) + List.filled(8, add("mid", 1))
  for price in 1001..1025 by 3 {
    moves.push(switch("old", "new", 1, price))
    moves.push(reduce("east", 1, price + 1))
    moves.push(reduce("west", 1, price + 2))
  }

  expect auction.play_both(moves, []).accounts[0].held == [8, 8, 0, 8, 0, 0]
}
