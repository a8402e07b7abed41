// What a bidder hands in for a round, and the checks that turn it into orders.
import json { Json }
import ./book { Account, Move, holding_limit }
import ./orders { Order, PriceRange }
import ./rules { Count, Positive, Price, Region }

// A change of demand. Whatever a bidder's bids leave alone, it still wants up to the clock price.
pub type Bid = add(Addition) | reduce(Reduction) | switch(Switch)

pub Bid is Json { tag = :member("type") }

// Asks for more blocks, at any price up to the clock price.
pub data Addition { region: Text, blocks: Positive }

// Gives up blocks once their price reaches `price`.
pub data Reduction { region: Text, blocks: Positive, price: Price }

// Moves blocks once the price in `from` reaches `price`, and accepts up to the clock price in `to`.
pub data Switch { from: Text, to: Text, blocks: Positive, price: Price }

pub type BidError =
  | unknown_region(Text)
  | price_out_of_range(region: Text, range: PriceRange)
  | both_directions(region: Text)
  | more_than_held(region: Text, held: Count)
  | over_region_cap(region: Text, cap: Count)
  | over_bidder_cap(blocks: Count, cap: Count)
  | over_eligibility(points: Count, eligibility: Count)

pub BidError is Shown {
  fn text(self) -> Text {
    match self {
      :unknown_region(name) => "there's no region named {name}"
      :price_out_of_range(region, range) =>
        "a price in {region} has to be from {range.start} to {range.clock}"
      :both_directions(region) => "its bids both raise and lower its demand in {region}"
      :more_than_held(region, held) => "it gives up more in {region} than the {held} that it holds"
      :over_region_cap(region, cap) =>
        "it asks for more in {region} than the {cap} that one bidder may hold"
      :over_bidder_cap(blocks, cap) => "it asks for {blocks} in all, but its cap is {cap}"
      :over_eligibility(points, eligibility) =>
        "it asks for {points.with_noun("point", "points")}, but its eligibility is {eligibility}"
    }
  }
}

// What's on offer in a round.
pub data Offer { regions: [Region], ranges: [PriceRange], positions: read Map<Text, Size> }

// Whether `positions` finds each region by its name, and finds nothing else.
pub spec fn Offer.is_indexed(self) -> Bool {
  (every name, at in @positions { at < @regions.size and @regions[at].name == name })
    and every region in @regions { @positions.has(region.name) }
}

// What's asked for, in a form that a bid and an order can share. Regions go by name.
pub spec data Request {
  bidder: Int,
  from: Text?,
  to: Text?,
  blocks: Int,
  price: Int?,
  is_implied: Bool = false,
}

pub spec fn request_in_bid(bid: Bid, bidder: Int) -> Request {
  match bid {
    :add(it) => Request { bidder, from: none, to: it.region, blocks: it.blocks, price: none }
    :reduce(it) => Request { bidder, from: it.region, to: none, blocks: it.blocks, price: it.price }
    :switch(it) => Request { bidder, from: it.from, to: it.to, blocks: it.blocks, price: it.price }
  }
}

pub spec fn request_in_order(order: Order, regions: [Region]) -> Request {
  Request {
    bidder: order.move.bidder,
    from: if order.move.from is some(from) { name_of(regions, from) } else { none },
    to: if order.move.to is some(to) { name_of(regions, to) } else { none },
    blocks: order.blocks,
    price: order.price,
    is_implied: order.is_implied,
  }
}

pub spec fn requests_in(orders: [Order], regions: [Region]) -> [Request] {
  orders.map(order => request_in_order(order, regions))
}

// Silence asks to give up all that's held in each region, at its start price.
pub spec fn requests_in_silence(
  bidder: Int,
  held: [Count],
  regions: [Region],
  ranges: [PriceRange],
) -> [Request] {
  range_list(0, held.size).filter(at => (held.get(at) else 0) > 0).map(at => Request {
    bidder,
    from: name_of(regions, at),
    to: none,
    blocks: held.get(at) else 0,
    price: ranges.get(at)?.start,
    is_implied: true,
  })
}

// A position that has no region gets a name that no region can have.
spec fn name_of(regions: [Region], at: Int) -> Text {
  if 0 <= at < regions.size { regions[at].name } else { "" }
}

// Checks a bidder's bids, and returns an order for each. They have to make sense together: if all
// were accepted in full, the bidder would be within its caps and its eligibility.
pub fn to_orders(bids: [Bid], bidder: Size, account: Account, offer: Offer) -> List<Order> {
  proved require offer.is_indexed()
  claim if succeeds {
    requests_in(result, offer.regions) == bids.map(bid => request_in_bid(bid, bidder))
  }

  claim if succeeds {
    result.size == bids.size and every order in result { order.is_ready(offer.ranges) }
  }

  var orders = List<Order>()
  for bid in bids { orders.push(bid.to_order(bidder, offer)) }

  wanted = wanted_blocks(orders, account.held, offer.regions)
  blocks = wanted.sum()
  if account.cap is some(cap) and blocks > cap { fail BidError.over_bidder_cap(blocks, cap) }

  var points: Count = 0
  for at, region in offer.regions { points += wanted[at] * region.points }
  if points > account.eligibility { fail BidError.over_eligibility(points, account.eligibility) }

  orders
}

// The orders of a bidder that handed in nothing: it leaves every region at the start price.
pub fn exit_orders(bidder: Size, account: Account, offer: Offer) -> List<Order> {
  claim requests_in(result, offer.regions)
    == requests_in_silence(bidder, account.held, offer.regions, offer.ranges)
  claim every order in result { order.is_ready(offer.ranges) }

  var orders = List<Order>()
  for from, blocks in account.held {
    invariant requests_in(orders, offer.regions)
      == requests_in_silence(bidder, account.held[..from], offer.regions, offer.ranges)

    if blocks == 0 { continue }
    move = Move { bidder, from, to: none }
    orders.push(Order { move, blocks, price: offer.ranges[from].start, is_implied: true })
  }

  orders
}

fn Bid.to_order(self, bidder: Size, offer: Offer) -> Order {
  proved require offer.is_indexed()
  claim if succeeds {
    request_in_order(result, offer.regions) == request_in_bid(self, bidder)
  }

  match self {
    :add(bid) => Order {
      move: Move { bidder, from: none, to: offer.find(bid.region) },
      blocks: bid.blocks,
      price: none,
    }
    :reduce(bid) => Order {
      move: Move { bidder, from: offer.find_priced(bid.region, bid.price), to: none },
      blocks: bid.blocks,
      price: bid.price,
    }
    :switch(bid) => {
      from = offer.find_priced(bid.from, bid.price)
      to = offer.find(bid.to)
      if from == to { fail BidError.both_directions(bid.from) }
      Order { move: Move { bidder, from, to }, blocks: bid.blocks, price: bid.price }
    }
  }
}

fn Offer.find(self, name: Str) -> Size {
  @positions.get(name) else fail BidError.unknown_region(name)
}

fn Offer.find_priced(self, name: Str, price: Price) -> Size {
  at = @find(name)
  range = @ranges[at]
  if not range.start <= price <= range.clock { fail BidError.price_out_of_range(name, range) }
  at
}

// What a bidder would hold if all its orders were accepted. Its demand in a region may only move
// one way, so whichever parts are accepted, it never gives up a block that it doesn't hold.
fn wanted_blocks(orders: [Order], held: [Count], regions: [Region]) -> List<Count> {
  var wanted = copy held
  for order in orders {
    if order.move.from is some(from) {
      name = regions[from].name
      if wanted[from] > held[from] { fail BidError.both_directions(name) }
      if order.blocks > wanted[from] { fail BidError.more_than_held(name, held[from]) }
      wanted[from] -= order.blocks
    }

    if order.move.to is some(to) {
      name = regions[to].name
      cap = holding_limit(regions[to])
      if wanted[to] < held[to] { fail BidError.both_directions(name) }
      if order.blocks > cap - wanted[to] { fail BidError.over_region_cap(name, cap) }
      wanted[to] += order.blocks
    }
  }

  wanted
}
