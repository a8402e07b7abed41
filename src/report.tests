import ./auction { RoundBids }
import ./helpers { add }
import ./rules { Bidder, Region }

test describe_limit {
  :supply      => "no excess demand"
  :region_cap  => "the region's cap"
  :bidder_cap  => "the bidder's cap"
  :eligibility => "eligibility"
}

fn new_auction() -> Auction {
  Auction.new(Rules {
    regions: [
      Region { name: "north", supply: 5, points: 1, opening_price: 1000 },
      Region { name: "south", supply: 4, points: 1, opening_price: 50 },
    ],
    bidders: ["ann", "bo", "cy", "di", "ed"].map(name => Bidder { name, eligibility: 3 }),
    increment_percent: 10,
    activity_percent: 80,
  })
}

test "the outcome names each winner and no loser, with the revenue and what's unsold" {
  var auction = new_auction(), bids = RoundBids()
  bids["bo"] = [add("north", 1)]
  bids["cy"] = [add("north", 1)]
  bids["di"] = [add("north", 2), add("south", 1)]
  bids["ed"] = [add("south", 1)]
  _ = auction.play(bids)
  expect ending_text(auction) == """
    Closed after 1 round

    Winner   Pays  Blocks
    bo      1,000  1 in north
    cy      1,000  1 in north
    di      2,050  2 in north, 1 in south
    ed         50  1 in south

    Revenue  4,100
    Unsold   1 in north, 2 in south

    """
}

test "a table with no rows is left out" {
  var auction = new_auction()
  played = auction.play(Map())
  expect round_text(auction.rules, played).starts_with("Round 1\n\nRegion ")
  expect ending_text(auction) == """
    Closed after 1 round

    Revenue  0
    Unsold   5 in north, 4 in south

    """
}
