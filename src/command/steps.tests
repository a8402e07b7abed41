// Clock prices that are rounded to their regions' price steps.
import json
import server/scenarios { CommandResult }
import ../bids { Bid }
import ../helpers { add, bidder, reduce, region, rules_for }
import ../rules { Region }
import ./running {
  bids_in, example_bids, example_plans, example_report, example_rules, failure, planned_report,
  round_in, round_of, rows_under, run_auction, run_files, saved_report, success,
}

const coast = region("Coast", 1, opening_price: 1230, price_step: 50)
const hills = region("Hills", 1, opening_price: 430, price_step: 25)

test "the first round is at the opening prices, whatever their steps" with scenarios {
  rules = rules_for(
    [Region { ..coast, supply: 4, points: 2 }, region("Hills", 3, opening_price: 400)],
    [bidder("Aster", 8), bidder("Birch", 4)],
  )

  expect run_auction(rules) == success("""
    Waiting for the bids of round 1

    Region  Start price  Clock price
    Coast         1,230        1,230
    Hills           400          400


    """)
}

// The rules are in JSON, so that one region can leave its step out.
test "clock prices are rounded to their regions' steps, and opening prices aren't" with scenarios {
  rules = """
    \{
      "increment_percent": 10,
      "activity_percent": 80,
      "seed": 1,
      "regions": [
        \{"name": "Coast", "supply": 1, "points": 1, "opening_price": 1230, "price_step": 50},
        \{"name": "Hills", "supply": 1, "points": 1, "opening_price": 430, "price_step": 25},
        \{"name": "Plains", "supply": 1, "points": 1, "opening_price": 777}
      ],
      "bidders": [\{"name": "Aster", "eligibility": 3}, \{"name": "Birch", "eligibility": 1}]
    }
    """
  round = round_of([add("Coast", 1), add("Hills", 1), add("Plains", 1)], [add("Coast", 1)])
  played = run_files(rules, json.encode([round]))
  expect rows_under("Clock price", played.stdout)
    == ["Coast | 1,230 | 1,350", "Hills | 430 | 475", "Plains | 777 | 855"]
  expect played == success(saved_report("steps"))
}

test "a clock price is made whole first, and then halfway rounds up" with scenarios {
  rules = rules_for(
    [
      region("Coast", 1, opening_price: 1000, price_step: 100),
      region("Hills", 1, opening_price: 999, price_step: 2),
      region("Plains", 1, opening_price: 999),
    ],
    [bidder("Aster", 1), bidder("Birch", 1)],
    increment_percent: 15,
    seed: 1,
  )

  played = run_auction(rules, [round_of([add("Coast", 1)], [add("Coast", 1)])])
  expect rows_under("Clock price", played.stdout)
    == ["Coast | 1,000 | 1,200", "Hills | 999 | 1,150", "Plains | 999 | 1,149"]
  expect played == success(saved_report("halfway"))
}

test "steps of 1 leave the examples' reports as they are" with scenarios {
  rules = example_rules.replace(`"opening_price"`, `"price_step": 1, "opening_price"`)
  expect run_files(rules, example_bids) == success(example_report)
  expect run_files(rules, plans: example_plans) == success(planned_report)
}

// After a first round in which both ask for both regions, Coast runs to 1,350 and Hills to 475.
fn run_second_round(aster: List<Bid>, birch: List<Bid>) -> CommandResult {
  rules = rules_for([coast, hills], [bidder("Aster", 2), bidder("Birch", 2)], seed: 1)
  both: List<Bid> = [add("Coast", 1), add("Hills", 1)]
  run_auction(rules, [round_of(both, both), round_of(aster, birch)])
}

test "a price may stop between steps, and the next clock price goes from there" with scenarios {
  played = run_second_round([], [reduce("Hills", 1, 474)])
  expect rows_under("Clock price", played.stdout) == ["Coast | 1,350 | 1,500", "Hills | 474 | 525"]
  expect played == success(saved_report("between_steps"))
}

test "a bid above the rounded clock price is refused" with scenarios {
  message = "round 2: Birch: a price in Coast has to be from 1230 to 1350"
  expect run_second_round([], [reduce("Coast", 1, 1351)])
    == failure(1, message, saved_report("above_rounded_price"))
}

// 452 is 22/45 of the way along its range, and 1,289 is 59/120.
test "bids are ordered along the rounded ranges, and final prices aren't rounded" with scenarios {
  played = run_second_round([reduce("Coast", 1, 1289)], [reduce("Hills", 1, 452)])
  expect bids_in(2, played.stdout)
    == ["Birch | reduce 1 from Hills at 452 | 1", "Aster | reduce 1 from Coast at 1,289 | 1"]
  expect rows_under("Winner", played.stdout)
    == ["Aster | 452 | 1 in Hills", "Birch | 1,289 | 1 in Coast"]
  expect played == success(saved_report("rounded_ranges"))
}

// Without the step, round 4 would have run to 1,331.
test "plans face the rounded clock prices" with scenarios {
  rules = rules_for(
    [region("Coast", 2, opening_price: 1000, price_step: 100)],
    [bidder("Aster", 2), bidder("Birch", 1)],
    seed: 1,
  )

  played = run_auction(rules, plans: [
    `"Aster": {"values": {"Coast": [1600, 1333]}}`,
    `"Birch": {"values": {"Coast": [1500]}}`,
  ])
  expect rows_under("Demand", round_in(4, played.stdout)) == ["Coast | 2 | 3 | 1,300"]
  expect bids_in(5, played.stdout) == ["Aster | reduce 1 from Coast at 1,333 (by plan) | 1"]
  expect played == success(saved_report("plans_with_steps"))
}

// Aster's budget just covers 1,350 + 1,230, and Birch's is one short of 475 + 430.
test "a plan leaves room in its budget for the rounded rise" with scenarios {
  regions = [coast, hills].map(it => Region { ..it, supply: 2 })
  rules = rules_for(regions, [bidder("Aster", 2), bidder("Birch", 2)], seed: 1)
  played = run_auction(rules, plans: [
    `"Aster": {"values": {"Coast": [2000, 2000]}, "budget": 2580}`,
    `"Birch": {"values": {"Hills": [900, 900]}, "budget": 904}`,
  ])
  expect bids_in(1, played.stdout)
    == ["Birch | add 1 to Hills (by plan) | 1", "Aster | add 2 to Coast (by plan) | 2"]
  expect played == success(saved_report("budget_for_rounded_rise"))
}
