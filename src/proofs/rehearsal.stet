// Why play comes to an end, why a round keeps a bidder within its plan, and what one more block
// would cost.
part of rehearsal

spec fn distance_to_overflow(ranges: [PriceRange]) -> Int {
  ranges.sum(range => Int.max_value() - range.start)
}

spec fn fixed_count(ranges: [PriceRange]) -> Int {
  ranges.count(range => range.start == range.clock)
}

spec fn Rehearsal.bids_safely(self, bidder: Int, written: RoundBids, bids: RoundBids) -> Bool {
  terms = @auction.rules.bidders.get(bidder) else return false
  if not written.has(terms.name) and @plans[bidder] is some(plan) {
    has_safe_bids(plan, bidder, bids, @auction)
  }
}

spec fn has_safe_bids(plan: CheckedPlan, bidder: Int, bids: RoundBids, auction: Auction) -> Bool {
  terms = auction.rules.bidders.get(bidder) else return false
  own = bids.get(terms.name) else return false
  is_safe_for(plan, own, auction.book.accounts[bidder].held, auction.rules.regions, auction.ranges)
}

proof fn stays_covered(
  plan: CheckedPlan,
  bidder: Int,
  bids: RoundBids,
  before: Auction,
  later: Auction,
  prices: [Price],
) {
  require has_safe_bids(plan, bidder, bids, before), is_covered(plan, bidder, before)
  require before.grants_no_more_than_asked(bids, later.book, prices)
  require prices == current_prices_of(later.ranges), prices.size == before.ranges.size
  require every at, range in before.ranges { range.start <= prices[at] <= range.clock }
  claim is_covered(plan, bidder, later)

  regions = before.rules.regions
  own = bids[before.rules.bidders[bidder].name]
  prove every at, region in regions {
    change_asked(before.requests_of(bids, bidder), region.name, prices[at])
      == net_asked(own, region.name, prices[at])
  }

  prove could_follow(
    own,
    before.book.accounts[bidder].held,
    later.book.accounts[bidder].held,
    prices,
    regions,
    before.ranges,
  )
}

proof fn cost_of_one_more(held: [Count], at: Int, prices: [Price]) {
  require held.size == prices.size, 0 <= at < held.size, held[at] < Int.max_value()
  claim cost_of(held.with_item_at(at, held[at] + 1), prices) == cost_of(held, prices) + prices[at]
}
