// The terms in which claims describe a round and an outcome. None of this runs.
part of auction

spec fn Auction.is_described_by(self, report: RoundReport) -> Bool {
  report.number == @rounds_played
    and report.demand == @book.demand
    and report.accounts == @book.accounts
    and report.prices.size == @ranges.size
    and every at, range in @ranges { range.start == report.prices[at] }
}

spec fn has_each_once(draw: [Size], bidder_count: Int) -> Bool {
  draw.size == bidder_count
    and every bidder in 0..bidder_count { draw.count(each => each == bidder) == 1 }
}

// Whether the cost of all blocks would fit in an Int at the highest that the next clock prices
// could be.
pub spec fn Auction.next_prices_fit(self) -> Bool {
  highest = @rules.clocks_above(@ranges.map(range => range.clock))
  total_for(@rules.regions, highest) <= Int.max_value()
}

pub spec fn Auction.is_valid_round(self, bids: RoundBids) -> Bool {
  (every name, _ in bids {
    any bidder in @rules.bidders { bidder.name == name }
  }) and every bidder in 0..@rules.bidders.size { @has_valid_bids(bids, bidder) }
}

// Silence is always valid.
pub spec fn Auction.has_valid_bids(self, bids: RoundBids, bidder: Int) -> Bool {
  terms = @rules.bidders.get(bidder) else return false
  account = @book.accounts.get(bidder) else return false
  own = bids.get(terms.name) else return true
  are_valid(own.map(bid => request_in_bid(bid, bidder)), account, @rules.regions, @ranges)
}

// What one bidder asks for in a round, by its bids or by its silence.
pub spec fn Auction.requests_of(self, bids: RoundBids, bidder: Int) -> [Request] {
  terms = @rules.bidders.get(bidder) else return []
  account = @book.accounts.get(bidder) else return []
  own = bids.get(terms.name)
    else return requests_in_silence(bidder, account.held, @rules.regions, @ranges)
  own.map(bid => request_in_bid(bid, bidder))
}

spec fn Auction.handed_in(self, bids: RoundBids, draw: [Size]) -> [Request] {
  draw.flat_map(bidder => @requests_of(bids, bidder))
}

pub spec fn Auction.grants_no_more_than_asked(
  self,
  bids: RoundBids,
  later: Book,
  prices: [Price],
) -> Bool {
  opaque
  later.regions == @rules.regions
    and later.accounts.size == @book.accounts.size
    and prices.size == @ranges.size
    and every bidder, account in later.accounts {
      every at, region in @rules.regions {
        account.held[at]
          <= @book.accounts[bidder].held[at]
            + change_asked(@requests_of(bids, bidder), region.name, prices[at])
      }
    }
}

spec fn is_in_turn(
  orders: [Order],
  handed_in: [Request],
  regions: [Region],
  ranges: [PriceRange],
) -> Bool {
  every later in 0..orders.size {
    every earlier in 0..later {
      first = orders[earlier]
      second = orders[later]
      not is_sooner(second, first, ranges)
        and (is_sooner(first, second, ranges)
          or appears_before(
            handed_in,
            request_in_order(first, regions),
            request_in_order(second, regions),
          ))
    }
  }
}

spec fn times_listed(winners: [Winner], bidder: Int) -> Int {
  winners.count(winner => winner.bidder == bidder)
}

spec fn won_in(winners: [Winner], region: Int) -> Int {
  winners.sum(winner => winner.held.get(region) else 0)
}

// The winner gets the blocks that it held at the close, and pays for just those.
spec fn Auction.is_billed_rightly(self, winner: Winner, prices: [Price]) -> Bool {
  account = @book.accounts.get(winner.bidder) else return false
  winner.held == account.held and winner.payment == cost_of(winner.held, prices)
}

// What these blocks cost at these prices.
pub spec fn cost_of(held: [Count], prices: [Price]) -> Int {
  range_list(0, held.size).sum(at => (held.get(at) else 0) * (prices.get(at) else 0))
}

// These are earlier names, which the claims of the library's users may still have.
pub spec fn Auction.has_room_to_rise(self) -> Bool { @next_prices_fit() }
pub spec fn value_of(held: [Count], prices: [Price]) -> Int { cost_of(held, prices) }
