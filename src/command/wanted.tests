// The table of blocks that are wanted but unsold.
import server/scenarios
import ../helpers { add, bidder, region, rules_for }
import ./running { round_of, rows_under, run_auction, saved_report, success }

const heading = "Wanted but unsold"
const regions = [region("Coast", 1), region("Hills", 1)]
const coarse_regions = [region("Coast", 1, opening_price: 120, price_step: 100), region("Hills", 1)]
const rivals = [bidder("Aster", 1), bidder("Birch", 1)]

// Its budget never covers both regions at once.
const tight_plan = `"Aster": {"values": {"Coast": [200], "Hills": [190]}, "budget": 200}`

test "a block is wanted but unsold if a plan's budget kept it from moving there" with scenarios {
  plans = [tight_plan, `"Birch": {"values": {"Coast": [300]}}`]
  played = run_auction(rules_for(regions, rivals), plans: plans)
  expect rows_under(heading, played.stdout) == ["Aster | Hills | 190 | 100"]
  expect played == success(saved_report("wanted_for_budget"))
}

test "an open auction has no table of wanted blocks" with scenarios {
  played =
    run_auction(rules_for(regions, rivals), [round_of(birch: [add("Coast", 1)])], [tight_plan])
  expect not played.stdout.contains(heading)
  expect played == success(saved_report("wanted_while_open"))
}

test "a block is wanted but unsold if a coarse step kept a plan from it" with scenarios {
  played = run_auction(rules_for(coarse_regions, rivals), plans: [
    `"Aster": {"values": {"Coast": [190], "Hills": [180]}}`,
    `"Birch": {"values": {"Hills": [300]}}`,
  ])
  expect rows_under(heading, played.stdout) == ["Aster | Coast | 190 | 120"]
  expect played == success(saved_report("wanted_for_step"))
}

test "a wanted block may cost just its value and the rest of the budget" with scenarios {
  (budget, wanted) = each(
    (219, ""),
    (220, "\nBidder  Wanted but unsold  Value  Price\nAster   Hills                100    100\n"),
  )

  plan = `"Aster": {"values": {"Coast": [300], "Hills": [100]}, "budget": ` + "{budget}}"
  played = run_auction(rules_for(coarse_regions, [bidder("Aster", 2)]), plans: [plan])
  expect played == success(saved_report("wanted_at_the_limit").utf8_lossy() + wanted)
}

// Aster has reached the cap in Hills, and Birch its own. Cedar lacks the points for City, and
// values Coast below its price. Lakes is sold, and Dune and Elm have no plans.
test "a wanted block fits both caps and the opening eligibility, after written bids too"
    with scenarios {
  rules = rules_for(
    [
      region("Coast", 9, opening_price: 1000),
      region("Hills", 4, cap: 1),
      region("City", 2, points: 3, opening_price: 500),
      region("Lakes", 1),
    ],
    [
      bidder("Aster", 5),
      bidder("Birch", 9, cap: 1),
      bidder("Cedar", 2),
      bidder("Dune", 4),
      bidder("Elm", 2),
    ],
  )

  first = round_of(
    aster: [add("Coast", 1), add("Hills", 1)],
    birch: [add("Coast", 1)],
    cedar: [],
    dune: [add("Lakes", 1)],
  )

  others = `"Hills": [300, 200], "City": [800], "Lakes": [400]}}`
  played = run_auction(
    rules,
    [first],
    [
      `"Cedar": {"values": {"Coast": [999], ` + others,
      `"Birch": {"values": {"Coast": [3000, 2000, 1500], ` + others,
      `"Aster": {"values": {"Coast": [3000, 2000, 1500], ` + others,
    ],
  )
  expect rows_under(heading, played.stdout)
    == ["Aster | Coast | 2,000 | 1,000", "Aster | City | 800 | 500", "Cedar | Hills | 300 | 100"]
  expect played == success(saved_report("wanted_within_limits"))
}
