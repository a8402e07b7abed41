// Why a total over all blocks is no less than any part of it.
part of rules

proof fn total_covers_first(regions: [Region], per_block: [Int], count: Int) {
  require 0 <= count <= regions.size, every amount in per_block { amount >= 0 }
  claim total_for(regions[..count], per_block) <= total_for(regions, per_block)

  prove total_for(regions[..count], per_block)
    == range_list(0, count).sum(at => (regions.get(at)?.supply else 0) * (per_block.get(at) else 0))
}

pub proof fn total_covers_each(regions: [Region], per_block: [Int]) {
  require per_block.size == regions.size, every amount in per_block { amount >= 0 }
  claim every amount in per_block { amount <= total_for(regions, per_block) }
}
