// A bidder may only ask for a switch that it already has the points for.
import server/scenarios { CommandResult }
import ../bids { Bid }
import ../helpers { add, bidder, reduce, region, rules_for, switch }
import ../rules { Count }
import ./running { is_refused, round_of, rows_under, run_auction, saved_report, success }

fn too_few_points(needed: Str, spare: Int) -> Text {
  "Aster: it needs {needed} for its upward switches and additions, but has {spare} spare; "
    + "the move can be written as a reduction and an addition instead"
}

// Both have all their points in North and West. Aster wants South, and Birch leaves North at 108.
fn run_move_south(aster: List<Bid>) -> CommandResult {
  rules = rules_for(
    [region("North", 1), region("West", 1), region("South", 1, points: 2)],
    [bidder("Aster", 2), bidder("Birch", 2)],
  )

  opening: List<Bid> = [add("North", 1), add("West", 1)]
  run_auction(rules, [round_of(opening, opening), round_of(aster, [reduce("North", 1, 108)])])
}

test "a switch is refused if it needs points that a reduction has yet to free" with scenarios {
  refused = run_move_south([switch("North", "South", 1, 101), reduce("West", 1, 109)])
  expect is_refused(refused, 2, too_few_points("1 point", spare: 0))
}

test "the same move is accepted as a reduction and an addition" with scenarios {
  played = run_move_south([reduce("North", 1, 101), reduce("West", 1, 109), add("South", 1)])
  expect rows_under("Winner", played.stdout)[0] == "Aster | 100 | 1 in South"
  expect played == success(saved_report("reduction_and_addition"))
}

// Aster holds 3 points, and then needs 4 for its switch and 1 for its addition.
fn run_upward_switch(eligibility: Count) -> CommandResult {
  rules = rules_for(
    [region("North", 2), region("West", 1), region("South", 2, points: 3), region("East", 1)],
    [bidder("Aster", eligibility), bidder("Birch", 3)],
    activity_percent: 30,
  )

  opening: List<Bid> = [add("North", 2), add("West", 1)]
  aster: List<Bid> = [add("East", 1), switch("North", "South", 2, 104), reduce("West", 1, 102)]
  run_auction(rules, [round_of(opening, opening), round_of(aster, [reduce("North", 1, 108)])])
}

test "an upward switch and an addition may use every spare point" with scenarios {
  played = run_upward_switch(8)
  expect rows_under("Winner", played.stdout)[0] == "Aster | 300 | 2 in South, 1 in East"
  expect played == success(saved_report("every_spare_point"))
}

test "an upward switch and an addition are refused if they're one point short" with scenarios {
  expect is_refused(run_upward_switch(7), 2, too_few_points("5 points", spare: 4))
}

// Aster has no spare point for Isles until its switch from South frees one.
test "an addition may wait for points if no switch is upward" with scenarios {
  rules = rules_for(
    [
      region("North", 1),
      region("West", 1),
      region("South", 1, points: 2),
      region("East", 2),
      region("Isles", 1),
    ],
    [bidder("Aster", 3), bidder("Birch", 3)],
  )

  opening: List<Bid> = [add("North", 1), add("South", 1)]
  aster: List<Bid> = [
    add("Isles", 1),
    switch("North", "West", 1, 103),
    switch("South", "East", 1, 106),
  ]
  played = run_auction(rules, [round_of(opening, opening), round_of(aster, [])])
  expect rows_under("Winner", played.stdout)[0] == "Aster | 300 | 1 in West, 1 in East, 1 in Isles"
  expect played == success(saved_report("no_upward_switch"))
}
