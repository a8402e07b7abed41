import ./auction { RoundBids }
import ./helpers { add, bidder, region, rules_for }

test describe_limit {
  :supply      => "no excess demand"
  :region_cap  => "the region's cap"
  :bidder_cap  => "the bidder's cap"
  :eligibility => "eligibility"
}

fn new_rehearsal() -> Rehearsal {
  rules = rules_for(
    [region("north", 5, opening_price: 1000), region("south", 4, opening_price: 50)],
    ["ann", "bo", "cy", "di", "ed"].map(name => bidder(name, 3)),
  )

  Rehearsal.new(rules, Map())
}

test "the outcome names each winner and no loser, with the revenue and what's unsold" {
  var rehearsal = new_rehearsal(), bids = RoundBids()
  bids["bo"] = [add("north", 1)]
  bids["cy"] = [add("north", 1)]
  bids["di"] = [add("north", 2), add("south", 1)]
  bids["ed"] = [add("south", 1)]
  _ = rehearsal.play(bids)
  expect ending_text(rehearsal) == """
    Closed after 1 round

    Winner   Pays  Blocks
    bo      1,000  1 in north
    cy      1,000  1 in north
    di      2,050  2 in north, 1 in south
    ed         50  1 in south

    Revenue  4,100
    Unsold   1 in north, 2 in south

    """
}

test "a table with no rows is left out" {
  var rehearsal = new_rehearsal()
  played = rehearsal.play(Map())
  expect round_text(rehearsal.auction.rules, played).starts_with("Round 1\n\nRegion ")
  expect ending_text(rehearsal) == """
    Closed after 1 round

    Revenue  0
    Unsold   5 in north, 4 in south

    """
}
