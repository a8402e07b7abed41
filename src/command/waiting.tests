// Written bids that have to wait, or are held back.
import server/scenarios { CommandResult }
import ../helpers { add, bidder, reduce, region, rules_for, switch }
import ../rules { Positive }
import ./running { bids_in, failure, round_of, rows_under, run_auction, saved_report, success }

// No reduction is accepted, so Aster's points stay full, and Birch's cap, and both of Cedar's.
test "a bid that's held back is shown with the first limit that holds it" with scenarios {
  rules = rules_for(
    [region("Coast", 3), region("Hills", 1)],
    [
      bidder("Aster", 1),
      bidder("Birch", 2, cap: 1),
      bidder("Cedar", 1, cap: 1),
      bidder("Dune", 1),
      bidder("Elm", 1),
    ],
    activity_percent: 50,
    seed: 3,
  )

  coast = add("Coast", 1)
  hills = add("Hills", 1)
  moves = round_of(
    aster: [reduce("Coast", 1, 103), hills],
    birch: [reduce("Coast", 1, 105), hills],
    cedar: [reduce("Coast", 1, 107), hills],
    dune: [],
    elm: [],
  )

  played = run_auction(rules, [round_of([coast], [coast], [coast], [hills], [hills]), moves])
  expect bids_in(2, played.stdout)[..4] == [
    "Birch | add 1 to Hills | 0 | the bidder's cap",
    "Cedar | add 1 to Hills | 0 | the bidder's cap",
    "Aster | add 1 to Hills | 0 | eligibility",
    "Aster | reduce 1 from Coast at 103 | 0 | no excess demand",
  ]
  expect played == success(saved_report("held_back"))
}

// Birch's switch brings Coast a block, which Aster takes before Cedar's dearer reduction can.
test "the rest of a switch waits for demand, and goes ahead of later bids" with scenarios {
  rules = rules_for(
    [region("Coast", 3, opening_price: 1000), region("Hills", 3, opening_price: 400)],
    [bidder("Aster", 3), bidder("Birch", 3), bidder("Cedar", 1)],
    seed: 2,
  )

  played = run_auction(rules, [
    round_of([add("Coast", 3)], [add("Hills", 3)], [add("Coast", 1)]),
    round_of(
      aster: [switch("Coast", "Hills", 3, 1020)],
      birch: [switch("Hills", "Coast", 1, 430)],
      cedar: [reduce("Coast", 1, 1090)],
    ),
  ])
  expect bids_in(2, played.stdout) == [
    "Aster | switch 3 from Coast to Hills at 1,020 | 2 | no excess demand",
    "Birch | switch 1 from Hills to Coast at 430 | 1",
    "Cedar | reduce 1 from Coast at 1,090 | 0 | no excess demand",
  ]
  expect played == success(saved_report("waiting_switch"))
}

// Aster's switches free points but none of its cap, and its reductions free the cap but few points.
test "additions wait for their bidder's cap and points together" with scenarios {
  points = [("Big", 10), ("Mid", 2), ("Old", 11), ("New", 1), ("East", 1), ("West", 1)]
  rules = rules_for(points.map(((name, its)) => region(name, 3, points: its)), [
    bidder("Aster", 26, cap: 6),
    bidder("Birch", 39),
  ])

  held = ["Old", "East", "West"]
  opening = round_of(held.map(name => add(name, 2)), held.map(name => add(name, 3)))
  var moves = ["Big", "Big", "Mid", "Mid"].map(name => add(name, 1))
  for price in [101, 104] {
    moves.push(switch("Old", "New", 1, price))
    moves.push(reduce("East", 1, price + 1))
    moves.push(reduce("West", 1, price + 2))
  }

  played = run_auction(rules, [opening, round_of(moves, [])])
  expect rows_under("Winner", played.stdout)[0] == "Aster | 600 | 2 in Big, 2 in Mid, 2 in New"
  expect played == success(saved_report("cap_and_points"))
}

// Aster and Birch trade places, and Cedar's one block of excess demand makes them take turns.
fn run_trade(supply: Positive) -> CommandResult {
  rules = rules_for(
    [region("Coast", supply), region("Hills", supply)],
    [bidder("Aster", supply), bidder("Birch", supply), bidder("Cedar", 1)],
  )

  run_auction(rules, [
    round_of([add("Coast", supply)], [add("Hills", supply)], [add("Coast", 1)]),
    round_of([switch("Coast", "Hills", supply, 101)], [switch("Hills", "Coast", supply, 102)], []),
  ])
}

test "bidders can trade places at the largest supply" with scenarios {
  played = run_trade(10_000)
  expect bids_in(2, played.stdout) == [
    "Aster | switch 10000 from Coast to Hills at 101 | 10000",
    "Birch | switch 10000 from Hills to Coast at 102 | 10000",
  ]
  expect played == success(saved_report("trade"))
}

test "a supply so large that a round might never end is refused" with scenarios {
  expect run_trade(each(10_001, 1_000_000_000_000))
    == failure(1, "rules: Coast has more than the 10000 blocks that a region may have")
}
