// When plans bid, what they bid, and how they're scored.
import server/scenarios
import ../helpers { add, bidder, region, rules_for }
import ./running {
  bids_in, example_bids, example_report, example_rules, round_of, rows_under, run_auction,
  run_files, saved_report, success,
}

test "play only goes on by itself with --plans" with scenarios {
  rules = rules_for([region("Coast", 2)], [bidder("Aster", 0), bidder("Birch", 0)])
  expect run_auction(rules, plans: []).stdout.contains("Closed after 1")
  expect run_auction(rules).stdout.starts_with("Waiting for the bids of round 1\n")
}

test "a file without any plans leaves the report as it is" with scenarios {
  expect run_files(example_rules, example_bids, `{}`) == success(example_report)
}

test "an operator faces a planned rival round by round" with scenarios {
  coast = region("Coast", 2, opening_price: 1000)
  rules = rules_for([coast], [bidder("Aster", 2), bidder("Birch", 2)], seed: 1)
  rounds = [round_of(aster: [add("Coast", 2)]), round_of(aster: [])]
  played = run_auction(rules, rounds, [`"Birch": {"values": {"Coast": [1500, 1150]}}`])
  expect bids_in(1, played.stdout)
    == ["Birch | add 2 to Coast (by plan) | 2", "Aster | add 2 to Coast | 2"]
  expect played.stdout.contains("Waiting for the bids of round 3\n")
  expect played == success(saved_report("planned_rival"))
}

test "plans play to the close, and each gets a worth and a gain" with scenarios {
  rules = rules_for(
    [region("Coast", 2, opening_price: 1000)],
    [bidder("Aster", 2), bidder("Birch", 2), bidder("Cedar", 1)],
    seed: 1,
  )

  played = run_auction(rules, plans: [
    `"Cedar": {"values": {"Coast": [5000]}, "budget": 1150}`,
    `"Aster": {"values": {"Coast": [1500, 1200]}}`,
    `"Birch": {"values": {"Coast": [1000, 1000]}}`,
  ])
  expect rows_under("Gain", played.stdout)
    == ["Aster | 2,700 | 400", "Birch | 0 | 0", "Cedar | 0 | 0"]
  expect played == success(saved_report("worth_and_gain"))
}

test "plans that want nothing at the opening prices make no bid, and are still scored"
    with scenarios {
  coast = region("Coast", 2, opening_price: 1000)
  played = run_auction(rules_for([coast], [bidder("Aster", 2), bidder("Birch", 1)]), plans: [
    `"Aster": {"values": {"Coast": [999]}}`,
    `"Birch": {"values": {}}`,
  ])
  expect bids_in(1, played.stdout) == []
  expect rows_under("Gain", played.stdout) == ["Aster | 0 | 0", "Birch | 0 | 0"]
  expect played == success(saved_report("nothing_wanted"))
}

// Aster's written bid for Hills, which its plan doesn't value, can never be given up.
test "a plan takes over from written bids, and its gain may be negative" with scenarios {
  rules = rules_for(
    [region("Coast", 2, opening_price: 1000), region("Hills", 2, opening_price: 600)],
    [bidder("Aster", 3), bidder("Birch", 2), bidder("Cedar", 1)],
    seed: 1,
  )

  rounds = [
    round_of(aster: [add("Coast", 1), add("Hills", 2)], cedar: [add("Coast", 1)]),
    round_of(birch: []),
  ]
  played = run_auction(rules, rounds, [
    `"Aster": {"values": {"Coast": [1300]}}`,
    `"Birch": {"values": {"Coast": [1400, 1250]}}`,
  ])
  expect bids_in(3, played.stdout)
    == ["Aster | reduce 2 from Hills at 600 (by plan) | 0 | no excess demand"]
  expect rows_under("Gain", played.stdout) == ["Aster | 1,300 | -1,150", "Birch | 1,400 | 150"]
  expect played == success(saved_report("plan_takes_over"))
}

// Aster's surplus per point in Coast falls from 60 in the first round to 16 in the third.
test "plans choose by surplus per point, within caps and eligibility" with scenarios {
  rules = rules_for(
    [
      region("Coast", 1, points: 3, opening_price: 300),
      region("Hills", 3, cap: 2),
      region("Plain", 2),
    ],
    [bidder("Aster", 4), bidder("Birch", 3), bidder("Cedar", 4, cap: 1)],
    increment_percent: 20,
    activity_percent: 50,
    seed: 1,
  )

  played = run_auction(rules, plans: [
    `"Aster": {"values": {"Coast": [480], "Hills": [170, 155, 155], "Plain": [130]}}`,
    `"Birch": {"values": {"Coast": [600]}}`,
    `"Cedar": {"values": {"Plain": [150, 150], "Hills": [150]}}`,
  ])
  expect bids_in(3, played.stdout) == [
    "Aster | add 1 to Hills (by plan) | 1",
    "Aster | add 1 to Plain (by plan) | 1",
    "Aster | reduce 1 from Coast at 432 (by plan) | 1",
  ]
  expect played == success(saved_report("surplus_per_point"))
}

// In round 2, Aster's budget covers three blocks at 110, but not 121 + 121 + 110.
test "a plan leaves room in its budget for next round's rise" with scenarios {
  rules = rules_for(
    [region("Coast", 3), region("Hills", 1)],
    [bidder("Aster", 4), bidder("Birch", 3)],
    activity_percent: 50,
    seed: 1,
  )

  played = run_auction(rules, plans: [
    `"Aster": {"values": {"Coast": [300, 290], "Hills": [200]}, "budget": 345}`,
    `"Birch": {"values": {"Coast": [400, 125], "Hills": [400]}}`,
  ])
  expect bids_in(2, played.stdout) == ["Aster | reduce 1 from Hills at 110 (by plan) | 1"]
  expect played == success(saved_report("budget_for_rise"))
}

// Aster is kept in Hills for 200, so it can only follow Coast as far as 120.
test "a plan keeps within its budget while its reductions are held back" with scenarios {
  rules = rules_for(
    [region("Coast", 1), region("Hills", 2)],
    [bidder("Aster", 3), bidder("Birch", 1)],
    activity_percent: 50,
    seed: 1,
  )

  played = run_auction(rules, plans: [
    `"Aster": {"values": {"Coast": [500], "Hills": [200, 150]}, "budget": 320}`,
    `"Birch": {"values": {"Coast": [400]}}`,
  ])
  expect bids_in(3, played.stdout) == [
    "Aster | reduce 1 from Hills at 100 (by plan) | 0 | no excess demand",
    "Aster | reduce 1 from Coast at 120 (by plan) | 1",
  ]
  expect played == success(saved_report("budget_while_held_back"))
}

test "an empty list takes a bidder past its plan's budget" with scenarios {
  rules = rules_for([region("Coast", 1)], [bidder("Aster", 1), bidder("Birch", 1)])
  played = run_auction(
    rules,
    [round_of(), round_of(aster: [])],
    [
      `"Aster": {"values": {"Coast": [100]}, "budget": 100}`,
      `"Birch": {"values": {"Coast": [108]}}`,
    ],
  )
  expect rows_under("Winner", played.stdout) == ["Aster | 108 | 1 in Coast"]
  expect played == success(saved_report("past_budget"))
}
