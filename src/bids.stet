// What a bidder hands in for a round, and the checks that turn it into orders.
pub module

part specs/bids, proofs/bids

import json { Json }
import ./book { Account, Move, holding_limit, is_under, is_within_limits }
import ./orders { Order, PriceRange, has_room }
import ./rules { Count, Positive, Price, Region }

// A change of demand. Whatever a bidder's bids leave alone, it still wants up to the clock price.
pub type Bid = add(Addition) | reduce(Reduction) | switch(Switch)

pub Bid is Json { tag = :member("type") }

// Asks for more blocks, at any price up to the clock price.
pub data Addition { region: Text, blocks: Positive }

// Gives up blocks once their price reaches `price`.
pub data Reduction { region: Text, blocks: Positive, price: Price }

// Moves blocks once the price in `from` reaches `price`, and accepts up to the clock price in `to`.
pub data Switch { from: Text, to: Text, blocks: Positive, price: Price }

pub type BidError =
  | unknown_region(Text)
  | price_out_of_range(region: Text, range: PriceRange)
  | both_directions(region: Text)
  | more_than_held(region: Text, held: Count)
  | over_region_cap(region: Text, cap: Count)
  | over_bidder_cap(blocks: Count, cap: Count)
  | over_eligibility(points: Count, eligibility: Count)
  | over_spare_points(needed: Count, spare: Count)

pub BidError is Shown {
  fn text(self) -> Text {
    match self {
      :unknown_region(name) => "there's no region named {name}"
      :price_out_of_range(region, range) =>
        "a price in {region} has to be from {range.start} to {range.clock}"
      :both_directions(region) => "its bids both raise and lower its demand in {region}"
      :more_than_held(region, held) => "it gives up more in {region} than the {held} that it holds"
      :over_region_cap(region, cap) =>
        "it asks for more in {region} than the {cap} that one bidder may hold"
      :over_bidder_cap(blocks, cap) => "it asks for {blocks} in all, but its cap is {cap}"
      :over_eligibility(points, eligibility) =>
        "it asks for {points.with_noun("point", "points")}, but its eligibility is {eligibility}"
      :over_spare_points(needed, spare) =>
        "it needs {needed.with_noun("point", "points")} for its upward switches and additions, "
          + "but has {spare} spare; the move can be written as a reduction and an addition instead"
    }
  }
}

// What's on offer in a round.
internal data Offer { regions: [Region], ranges: [PriceRange], positions: read Map<Text, Size> }

// Whether each region has a range and a name of its own, by which `positions` finds it.
internal spec fn Offer.is_indexed(self) -> Bool {
  @ranges.size == @regions.size
    and @regions.all_distinct(region => region.name)
    and (every name, at in @positions { at < @regions.size and @regions[at].name == name })
    and every region in @regions { @positions.has(region.name) }
}

// Checks a bidder's bids, and returns an order for each. They have to make sense together: if all
// were accepted in full, the bidder would be within its caps and its eligibility. And no switch
// may depend on points that other bids have yet to free.
internal fn to_orders(bids: [Bid], bidder: Size, account: Account, offer: Offer) -> List<Order> {
  spec requests = bids.map(bid => request_in_bid(bid, bidder))

  proved require offer.is_indexed()
  proved require account.held.size == offer.regions.size
    and is_within_limits(account, offer.regions)
  claim succeeds == are_valid(requests, account, offer.regions, offer.ranges)
  claim if succeeds { identical(requests_in(result, offer.regions), requests) }

  claim if succeeds {
    result.size == bids.size and every order in result { order.is_ready(offer.ranges) }
  }

  claim if succeeds {
    every order in result {
      order.move.bidder == bidder and has_room(order.move, result, account, offer.regions)
    }
  }

  var orders = List<Order>()
  for done, bid in bids {
    invariant identical(requests_in(orders, offer.regions), requests[..done])
    invariant every request in requests[..done] {
      is_on_offer(request, offer.regions, offer.ranges)
    }

    proof if requests[done].from is some(name) and requests[done].to == name {
      goes_both_ways(requests, done, name)
    }

    orders.push(bid.to_order(bidder, offer))
  }

  proof counts_by_name(orders, offer.regions)
  wanted = wanted_blocks(orders, account.held, offer.regions)
  prove wanted == wanted_after(requests, account.held, offer.regions)
  blocks = wanted.sum()
  if account.cap is some(cap) and blocks > cap { fail BidError.over_bidder_cap(blocks, cap) }

  var points: Count = 0
  for at, region in offer.regions {
    invariant points == range_list(0, at)
      .sum(it => (wanted.get(it) else 0) * (offer.regions.get(it)?.points else 0))

    points += wanted[at] * region.points
  }

  if points > account.eligibility { fail BidError.over_eligibility(points, account.eligibility) }

  proof points_by_name(orders, account, offer.regions)
  check_spare_points(orders, account, offer.regions)
  proof checks_leave_room(orders, bidder, account, offer.regions)
  orders
}

// A switch that waited for points could lose its place to a later bid, and pay more than its price.
// So a bidder with an upward switch needs spare points for all its orders that take some up.
fn check_spare_points(orders: [Order], account: Account, regions: [Region]) {
  proved require every order in orders { is_among(order, regions) }
  claim succeeds == has_spare_points(orders, account, regions)

  var needed: Count = 0, has_upward_switch = false
  for done, order in orders {
    invariant needed == points_needed(orders[..done], regions)
    invariant has_upward_switch == any earlier in orders[..done] { goes_up(earlier, regions) }

    extra = order.move.extra_points(regions)
    if extra <= 0 { continue }
    needed += order.blocks * extra
    if order.move.from is not none { has_upward_switch = true }
  }

  spare = account.spare_points()
  if has_upward_switch and needed > spare { fail BidError.over_spare_points(needed, spare) }
}

// The orders of a bidder that handed in nothing: it leaves every region at the start price.
internal fn exit_orders(bidder: Size, account: Account, offer: Offer) -> List<Order> {
  claim requests_in(result, offer.regions)
    == requests_in_silence(bidder, account.held, offer.regions, offer.ranges)
  claim every order in result { order.is_ready(offer.ranges) }
  claim every order in result { order.move.bidder == bidder and order.move.to is none }

  var orders = List<Order>()
  for from, blocks in account.held {
    invariant requests_in(orders, offer.regions)
      == requests_in_silence(bidder, account.held[..from], offer.regions, offer.ranges)

    if blocks == 0 { continue }
    move = Move { bidder, from, to: none }
    orders.push(Order { move, blocks, price: offer.ranges[from].start, is_implied: true })
  }

  orders
}

fn Bid.to_order(self, bidder: Size, offer: Offer) -> Order {
  spec request = request_in_bid(self, bidder)

  proved require offer.is_indexed()
  claim if succeeds { request_in_order(result, offer.regions) == request }
  claim if succeeds {
    result.is_ready(offer.ranges) and is_among(result, offer.regions)
  }

  claim succeeds
    == (is_on_offer(request, offer.regions, offer.ranges) and request.from != request.to)

  match self {
    :add(bid) => Order {
      move: Move { bidder, from: none, to: offer.find(bid.region) },
      blocks: bid.blocks,
      price: none,
    }
    :reduce(bid) => Order {
      move: Move { bidder, from: offer.find_priced(bid.region, bid.price), to: none },
      blocks: bid.blocks,
      price: bid.price,
    }
    :switch(bid) => {
      from = offer.find_priced(bid.from, bid.price)
      to = offer.find(bid.to)
      if from == to { fail BidError.both_directions(bid.from) }
      Order { move: Move { bidder, from, to }, blocks: bid.blocks, price: bid.price }
    }
  }
}

fn Offer.find(self, name: Str) -> Size {
  @positions.get(name) else fail BidError.unknown_region(name)
}

fn Offer.find_priced(self, name: Str, price: Price) -> Size {
  at = @find(name)
  range = @ranges[at]
  if not range.start <= price <= range.clock { fail BidError.price_out_of_range(name, range) }
  at
}

// What a bidder would hold if all its orders were accepted. Its demand in a region may only move
// one way, so whichever parts are accepted, it never gives up a block that it doesn't hold.
fn wanted_blocks(orders: [Order], held: [Count], regions: [Region]) -> List<Count> {
  proved require held.size == regions.size
  proved require every at, region in regions { can_change(held[at], 0, 0, region) }
  claim succeeds == every at, region in regions {
    can_change(held[at], sent_into(orders, at), sent_out_of(orders, at), region)
  }

  claim if succeeds {
    result.size == held.size and every at, blocks in result {
      blocks == held[at] + sent_into(orders, at) - sent_out_of(orders, at)
    }
  }

  var wanted = copy held
  for done, order in orders {
    invariant wanted.size == held.size and every at, region in regions {
      raised = sent_into(orders[..done], at)
      lowered = sent_out_of(orders[..done], at)
      can_change(held[at], raised, lowered, region) and wanted[at] == held[at] + raised - lowered
    }

    proof totals_grow(orders, done, order.move.from else 0)
    proof totals_grow(orders, done, order.move.to else 0)
    if order.move.from is some(from) {
      name = regions[from].name
      if wanted[from] > held[from] { fail BidError.both_directions(name) }
      if order.blocks > wanted[from] { fail BidError.more_than_held(name, held[from]) }
      wanted[from] -= order.blocks
    }

    if order.move.to is some(to) {
      name = regions[to].name
      cap = holding_limit(regions[to])
      if wanted[to] < held[to] { fail BidError.both_directions(name) }
      if order.blocks > cap - wanted[to] { fail BidError.over_region_cap(name, cap) }
      wanted[to] += order.blocks
    }
  }

  wanted
}
