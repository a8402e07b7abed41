// Why play comes to an end.
part of rehearsal

spec fn room_to_rise(ranges: [PriceRange]) -> Int {
  ranges.sum(range => Int.max_value() - range.start)
}

spec fn fixed_count(ranges: [PriceRange]) -> Int {
  ranges.count(range => range.start == range.clock)
}
