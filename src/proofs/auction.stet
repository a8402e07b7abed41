// Lemmas that carry facts from one stage of a round to the next.
part of auction

proof fn keeps_turns(
  collected: [Order],
  sorted: [Order],
  processed: [Order],
  regions: [Region],
  ranges: [PriceRange],
) {
  require is_stably_sorted(sorted, collected, ranges), processed.size == sorted.size
  require every at, order in processed { order.is_same_bid(sorted[at]) }
  claim is_in_turn(processed, requests_in(collected, regions), regions, ranges)
}

proof fn total_rises_with_prices(rules: Rules, prices: [Price], ranges: [PriceRange]) {
  require prices.size == ranges.size, every at, range in ranges { prices[at] <= range.clock }
  claim total_for(rules.regions, prices.map(price => raised_once(price, rules.increment_percent)))
    <= total_for(
      rules.regions,
      ranges.map(range => raised_once(range.clock, rules.increment_percent)),
    )
}

proof fn is_drawn_once(draw: [Size], done: Int) {
  require 0 <= done < draw.size, draw.count(each => each == draw[done]) == 1
  claim not draw[..done].has(draw[done])
}

// One bidder's orders take nothing from another's account.
proof fn bidders_keep_their_room(others: [Order], own: [Order], bidder: Size, book: Book) {
  require bidder < book.accounts.size, switches_have_room(others, book)
  require every order in others { order.move.bidder != bidder }
  require every order in own {
    order.move.bidder == bidder and has_room(order.move, own, book.accounts[bidder], book.regions)
  }

  claim switches_have_room(others + own, book)

  prove every each: Int {
    points_to_take(others + own, each, book.regions)
      == points_to_take(if each == bidder { own } else { others }, each, book.regions)
  }
}
