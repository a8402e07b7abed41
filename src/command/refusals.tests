// Rules, plans and rounds that are refused, which end the command with exit code 1.
import server/scenarios
import ../helpers { add, bidder, region, rules_for }
import ./running {
  example_bids, example_rules, failure, is_refused, round_of, run_auction, run_files, saved_report,
}

const largest = "9223372036854775807"
const prices_too_high = "the next prices of all blocks would add up to more than " + largest

test "rules with a repeated name or too large a total are refused" with scenarios {
  (text, edited, message) = each(
    ("Birch", "Aster", "two bidders are named Aster"),
    ("Hills", "Coast", "two regions are named Coast"),
    (`"points": 2`, `"points": ` + largest, "the points add up to more than {largest}"),
    ("1000", largest, "the opening prices of all blocks add up to more than {largest}"),
  )

  expect run_files(example_rules.replace(text, edited)) == failure(1, "rules: {message}")
}

test "the region that's named is the first with too many blocks" with scenarios {
  regions = [region("Coast", 10_000), region("Hills", 10_001)]
  expect run_auction(rules_for(regions, [bidder("Aster", 4), bidder("Birch", 4)]))
    == failure(1, "rules: Hills has more than the 10000 blocks that a region may have")
}

test "a bad plan is refused before any round, and its bidder is named" with scenarios {
  (plans, message) = each(
    (
      `"Aster": {"values": {"Coast": [1500, 1500]}}, "Birch": {"values": {"Coast": [1200, 1300]}}`,
      "Birch: its values in Coast rise",
    ),
    (
      `"Aster": {"values": {"Coast": [1500]}}, "Cedar": {"values": {"Cost": [1200]}}`,
      "Cedar: there's no region named Cost",
    ),
    (`"Oak": {"values": {}}`, "there's no bidder named Oak"),
    (
      `"Aster": {"values": {"Coast": [9223372036854775807, 1]}}`,
      "Aster: its values add up to more than {largest}",
    ),
  )

  rules = rules_for(
    [region("Coast", 2, opening_price: 1000)],
    [bidder("Aster", 2), bidder("Birch", 2), bidder("Cedar", 1)],
  )
  expect run_auction(rules, [round_of([add("Coast", 1)], [], [])], [plans])
    == failure(1, "plans: {message}")
}

test "nothing is printed if the first round is refused" with scenarios {
  expect run_files(example_rules, `[{"Aster": [{"type": "add", "region": "Coast", "blocks": 4}]}]`)
    == failure(1, "round 1: Aster: it asks for more in Coast than the 3 that one bidder may hold")
}

test "each refusal says which round and bidder it's about, and why" with scenarios {
  (round, message) = each(
    (`"Oak": []`, "there's no bidder named Oak"),
    (
      `"Cedar": [{"type": "add", "region": "Bay", "blocks": 1}]`,
      "Cedar: there's no region named Bay",
    ),
    (
      `"Cedar": [{"type": "reduce", "region": "Coast", "blocks": 1, "price": 1099}]`,
      "Cedar: a price in Coast has to be from 1100 to 1210",
    ),
    (
      `"Cedar": [{"type": "switch", "from": "Coast", "to": "Coast", "blocks": 1, "price": 1100}]`,
      "Cedar: its bids both raise and lower its demand in Coast",
    ),
    (
      `"Cedar": [{"type": "reduce", "region": "Coast", "blocks": 3, "price": 1100}]`,
      "Cedar: it gives up more in Coast than the 2 that it holds",
    ),
    (
      `"Birch": [{"type": "add", "region": "Hills", "blocks": 2}]`,
      "Birch: it asks for 5 in all, but its cap is 4",
    ),
    (
      `"Cedar": [{"type": "add", "region": "Hills", "blocks": 2}]`,
      "Cedar: it asks for 6 points, but its eligibility is 5",
    ),
  )

  opening = """
    "Birch": [\{"type": "add", "region": "Coast", "blocks": 3}],
    "Cedar": [\{"type": "add", "region": "Coast", "blocks": 2}]
    """
  bids = "[\{{opening}}, \{\"Birch\": [], \"Cedar\": []}, \{{round}}]"
  expect is_refused(run_files(example_rules, bids), 3, message)
}

test "a round after the close is refused, and no outcome is printed" with scenarios {
  message = "the auction has already closed"
  expect is_refused(run_files(example_rules, `[{}, {}]`), 2, message)

  rules =
    rules_for([region("Coast", 2, opening_price: 1000)], [bidder("Aster", 2), bidder("Birch", 1)])
  expect run_auction(rules, [round_of([add("Coast", 2)]), round_of([])])
    == failure(1, "round 2: {message}", saved_report("round_after_close"))
}

test "a first round is refused if the next prices wouldn't fit" with scenarios {
  rules = example_rules.replace(`percent": 10`, `percent": ` + largest)
  expect run_files(rules, example_bids) == failure(1, "round 1: {prices_too_high}")
}

test "a later round is refused if the next prices wouldn't fit" with scenarios {
  rules = rules_for(
    [region("Coast", 1, opening_price: 4_000_000_000_000_000_000)],
    [bidder("Aster", 1), bidder("Birch", 1)],
    increment_percent: 100,
  )
  expect run_auction(rules, [round_of([add("Coast", 1)], [add("Coast", 1)]), round_of([], [])])
    == failure(1, "round 2: {prices_too_high}", saved_report("prices_too_high"))
}

test "a round that plans play is refused if the next prices wouldn't fit" with scenarios {
  rules = rules_for(
    [region("Coast", 1)],
    [bidder("Aster", 1), bidder("Birch", 1)],
    increment_percent: 1_000_000_000_000,
  )
  plan = `{"values": {"Coast": [9223372036854775807]}}`
  refused = run_auction(rules, plans: ["\"Aster\": {plan}", "\"Birch\": {plan}"])
  expect is_refused(refused, 2, prices_too_high)
}
