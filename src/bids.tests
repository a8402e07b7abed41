import ./helpers { add, reduce, switch }

const regions: List<Region> = [
  Region { name: "north", supply: 3, points: 1, opening_price: 100 },
  Region { name: "south", supply: 4, points: 2, opening_price: 50, cap: 2 },
]

const ranges = [PriceRange { start: 100, clock: 110 }, PriceRange { start: 50, clock: 55 }]
const account = Account { held: [2, 0], blocks: 2, activity: 2, eligibility: 4, cap: 3 }

const positions = Map<Text, Size>.of_pairs([("north", 0), ("south", 1)])

fn checked(bids: [Bid], eligibility: Count = account.eligibility) -> List<Order> {
  require eligibility >= account.activity

  to_orders(bids, 7, Account { ..account, eligibility }, Offer { regions, ranges, positions })
}

test "each bid becomes an order" {
  bids = [reduce("north", 1, 100), switch("north", "south", 1, 110), add("south", 1)]
  expect checked(bids, eligibility: 5) == [
    Order { move: Move { bidder: 7, from: 0, to: none }, blocks: 1, price: 100 },
    Order { move: Move { bidder: 7, from: 0, to: 1 }, blocks: 1, price: 110 },
    Order { move: Move { bidder: 7, from: none, to: 1 }, blocks: 1, price: none },
  ]
}

test "a region has to exist" {
  bid = each(
    add("east", 1),
    reduce("east", 1, 100),
    switch("east", "south", 1, 100),
    switch("north", "east", 1, 100),
  )
  expect checked([bid]) fails BidError.unknown_region("east")
}

test "a price has to be in the range of the region that's left" {
  price = each(55, 99, 111)
  bid = each(reduce("north", 1, price), switch("north", "south", 1, price))
  expect checked([bid]) fails BidError.price_out_of_range("north", PriceRange {
    start: 100,
    clock: 110,
  })
}

test "demand in a region moves only one way" {
  expect checked([add("north", 1), reduce("north", 1, 100)]) fails BidError.both_directions("north")
  expect checked([reduce("north", 1, 100), add("north", 1)]) fails BidError.both_directions("north")
  expect checked([switch("north", "north", 1, 100)]) fails BidError.both_directions("north")
}

test "a bidder can't give up more than it holds" {
  expect checked([
    reduce("north", 2, 100),
    switch("north", "south", 1, 105),
  ]) fails BidError.more_than_held("north", 2)
}

test "a request has to be within the caps and the eligibility" {
  expect checked([add("north", each(2, Int.max_value()))]) fails BidError.over_region_cap(
    "north",
    3,
  )
  expect checked([add("south", 2), add("south", 1)]) fails BidError.over_region_cap("south", 2)
  expect checked([add("south", 2)]) fails BidError.over_bidder_cap(4, 3)
  expect checked([add("south", 2), reduce("north", 1, 100)]) fails BidError.over_eligibility(5, 4)
}

test "upward switches and additions need spare points, whatever a reduction would free" {
  up = switch("north", "south", 1, 110)
  leave = reduce("north", 1, 100)
  expect checked([up, leave], eligibility: 3).size == 2
  expect checked([up, leave], eligibility: 2) fails BidError.over_spare_points(1, 0)
  expect checked([add("south", 1), leave, up]) fails BidError.over_spare_points(3, 2)
}

test "bids that also break another rule are refused for that one" {
  up = switch("north", "south", 2, 110)
  expect checked([up], eligibility: 3) fails BidError.over_eligibility(4, 3)
  expect checked([up, add("east", 1)], eligibility: 3) fails BidError.unknown_region("east")
}

test "silence is a reduction to nothing at the start price" {
  move = Move { bidder: 7, from: 0, to: none }
  expect exit_orders(7, account, Offer { regions, ranges, positions })
    == [Order { move, blocks: 2, price: 100, is_implied: true }]
}
