// Lemmas that carry facts from one stage of a round to the next.
part of auction

proof fn keeps_turns(
  collected: [Order],
  sorted: [Order],
  processed: [Order],
  regions: [Region],
  ranges: [PriceRange],
) {
  require is_stably_sorted(sorted, collected, ranges), processed.size == sorted.size
  require every at, order in processed { order.is_same_bid(sorted[at]) }
  claim is_in_turn(processed, requests_in(collected, regions), regions, ranges)
}

proof fn total_rises_with_prices(rules: Rules, prices: [Price], ranges: [PriceRange]) {
  require prices.size == ranges.size, every at, range in ranges { prices[at] <= range.clock }
  claim total_for(rules.regions, prices.map(price => raised_once(price, rules.increment_percent)))
    <= total_for(
      rules.regions,
      ranges.map(range => raised_once(range.clock, rules.increment_percent)),
    )
}
