// Totals over all blocks, of points or of prices. An auction keeps these within an Int, so that no
// bidder's share of one can overflow.
part of rules

// Whether the total for all blocks fits in an Int, given an amount per block for each region.
internal fn total_fits(regions: [Region], per_block: [Positive]) -> Bool {
  proved require per_block.size == regions.size
  claim result == (total_for(regions, per_block) <= Int.max_value())

  var total: i128 = 0
  for at, region in regions {
    invariant total == total_for(regions[..at], per_block) <= Int.max_value()

    proof total_covers_first(regions, per_block, at + 1)
    total += i128(region.supply) * per_block[at]
    if total > Int.max_value() { return false }
  }

  true
}

pub spec fn total_for(regions: [Region], per_block: [Int]) -> Int {
  range_list(0, regions.size)
    .sum(at => (regions.get(at)?.supply else 0) * (per_block.get(at) else 0))
}
