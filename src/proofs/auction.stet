// Lemmas that carry facts from one stage of a round to the next.
part of auction

proof fn keeps_turns(
  collected: [Order],
  sorted: [Order],
  processed: [Order],
  regions: [Region],
  ranges: [PriceRange],
) {
  require is_stably_sorted(sorted, collected, ranges), processed.size == sorted.size
  require every at, order in processed { order.is_same_bid(sorted[at]) }
  claim is_in_turn(processed, requests_in(collected, regions), regions, ranges)
}

proof fn total_rises_with_prices(rules: Rules, prices: [Price], ranges: [PriceRange]) {
  require prices.size == ranges.size, every at, range in ranges { prices[at] <= range.clock }
  claim total_for(rules.regions, rules.clocks_above(prices))
    <= total_for(rules.regions, rules.clocks_above(ranges.map(range => range.clock)))
}

proof fn is_drawn_once(draw: [Size], done: Int) {
  require 0 <= done < draw.size, draw.count(each => each == draw[done]) == 1
  claim not draw[..done].has(draw[done])
}

// One bidder's orders take nothing from another's account.
proof fn bidders_keep_their_room(others: [Order], own: [Order], bidder: Size, book: Book) {
  require bidder < book.accounts.size, orders_have_room(others, book)
  require every order in others { order.move.bidder != bidder }
  require every order in own {
    order.move.bidder == bidder and has_room(order.move, own, book.accounts[bidder], book.regions)
  }

  claim orders_have_room(others + own, book)

  prove every each: Int {
    points_to_take(others + own, each, book.regions)
      == points_to_take(if each == bidder { own } else { others }, each, book.regions)
  }
}

spec fn change_asked_by(bidder: Int, requests: [Request], region: Text, price: Int) -> Int {
  requests.sum(request => if request.bidder == bidder {
    request.change_at(region, price)
  } else {
    0
  })
}

// An order that's given up below the region's price is accepted in full.
proof fn orders_follow_requests(
  orders: [Order],
  bidder: Int,
  at: Int,
  regions: [Region],
  prices: [Price],
) {
  require 0 <= at < regions.size,
    prices.size == regions.size,
    regions.all_distinct(region => region.name)
  require every order in orders { order.is_fairly_priced(prices) }
  claim net_change(orders, bidder, at)
    <= change_asked_by(bidder, requests_in(orders, regions), regions[at].name, prices[at])
}

proof fn only_own_bids_count(
  auction: Auction,
  bids: RoundBids,
  draw: [Size],
  bidder: Int,
  region: Text,
  price: Int,
) {
  claim change_asked_by(bidder, auction.handed_in(bids, draw), region, price)
    == draw.count(each => each == bidder)
      * change_asked(auction.requests_of(bids, bidder), region, price)

  if draw.last() is some(last) {
    only_own_bids_count(auction, bids, draw[..draw.size - 1], bidder, region, price)
    prove every request in auction.requests_of(bids, last) { request.bidder == last }
    prove identical(
      auction.handed_in(bids, draw),
      auction.handed_in(bids, draw[..draw.size - 1]) + auction.requests_of(bids, last),
    )
  }
}

proof fn holdings_follow_bids(
  auction: Auction,
  bids: RoundBids,
  draw: [Size],
  orders: [Order],
  later: Book,
  prices: [Price],
) {
  require has_each_once(draw, auction.rules.bidders.size), prices.size == auction.ranges.size
  require later.regions == auction.rules.regions, later.accounts.size == auction.book.accounts.size
  require is_permutation(requests_in(orders, auction.rules.regions), auction.handed_in(bids, draw))
  require every order in orders { order.is_fairly_priced(prices) }
  require every bidder, account in later.accounts {
    every at, held in account.held {
      held == auction.book.accounts[bidder].held[at] + net_change(orders, bidder, at)
    }
  }

  claim auction.grants_no_more_than_asked(bids, later, prices)

  regions = auction.rules.regions
  prove every bidder in 0..later.accounts.size {
    every at in 0..regions.size {
      net_change(orders, bidder, at)
        <= change_asked(auction.requests_of(bids, bidder), regions[at].name, prices[at])
    }
  } by {
    orders_follow_requests(orders, bidder, at, regions, prices)
    only_own_bids_count(auction, bids, draw, bidder, regions[at].name, prices[at])
  }
}
