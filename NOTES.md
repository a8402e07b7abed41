# Notes

## Open questions
SPEC.md is silent on these. Each has the answer that the program gives today.

- **What is "their cap"?** Both kinds can be set, and both hold: a region's cap on the blocks that
  any one bidder holds there, and a bidder's cap on its blocks in all regions together.
- **What is "price order" between a cheap region and a dear one?** Bids are ordered by how far
  their price lies from their region's start price towards its clock price. By the bare amount, a
  cheap region's bids would always go first.
- **What does silence mean?** A bidder that hands in nothing for a round asks to drop all its
  blocks at the start prices, so that it's never bound to a rise that it didn't agree to.
- **What if a switch needs points that the bidder couldn't free?** The blocks stay where they are,
  and their price may rise past the switch's price. Only a reduction is a firm limit on the price.
- **May two opposite switches trade places where neither region has excess demand?** No. Bids are
  accepted one at a time, and either one alone would leave blocks unsold.

## Rules that must always hold
1. A withdrawal never leaves a wanted block unsold: a reduction or a switch is accepted only as far
   as it leaves demand at least equal to supply.
2. A bidder's eligibility points never increase, and they shrink if it holds back.
3. A bidder's holdings never exceed a cap, or its eligibility points.
4. A switch removes and adds the same whole number of blocks, and no bid moves more than it asked.
5. A price never falls, and it rises to the clock price while demand exceeds supply.
6. A bidder whose reduction is refused isn't charged more, in that round, than the price at which
   it asked to leave.
7. No block is sold twice, and each winner pays the final price for just the blocks that it holds.
