// What one more block does to a bidder's points.
part of book

internal proof fn one_more_block(counts: [Count], at: Int, regions: [Region]) {
  require counts.size == regions.size, 0 <= at < counts.size, counts[at] < Int.max_value()
  claim points_of(counts.with_item_at(at, counts[at] + 1), regions)
    == points_of(counts, regions) + regions[at].points
}
