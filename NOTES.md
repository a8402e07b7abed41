# Notes

## Rules that must always hold
1. A withdrawal never leaves a wanted block unsold: a reduction or a switch is accepted just as far
   as it leaves demand at least equal to supply. Nothing else ever holds one back.
2. A bidder whose reduction or switch is held back, wholly or in part, isn't charged more in that
   round, in the region that it asked to leave, than that bid's price.
3. A switch removes and adds the same whole number of blocks, and no bid moves more than it asked.
4. A bidder's eligibility points never increase, and they shrink if it holds back.
5. A bidder's holdings never exceed a cap, or its eligibility points.
6. A price never falls, and it rises to the clock price while demand exceeds supply. After the first
   round, every clock price is a multiple of its region's step.
7. No block is sold twice, and each winner pays the final price for just the blocks that it holds.
8. Nobody can stall a round. No auction opens with more than 10,000 blocks in a region, and a bid
   that waits is only tried again when it can move a block.
9. Every written bid reaches the auction unchanged, whether or not its bidder has a plan, and each
   round that's reported is the one that the auction played.
10. A bidder that only ever bids by its plan never owes more than its budget, or more for a block
    than its value, whatever its rivals do.
11. A plan's bids are never invalid, even after written rounds. When every bidder has a plan, the
    auction closes, unless a round is refused because prices grow too high.
12. The table of blocks that are wanted but unsold lists just the bidders and regions that meet its
    rule, which README.md gives.

## Other rules

### Files
- An unknown or repeated field makes a file unreadable. So does a number above 2^63 - 1, or a `null`
  for `price_step` or `seed`.
- Names are compared exactly. They can't be blank, or repeat among the regions or the bidders.
- Rules are refused if their points, or the opening prices of all blocks, total more than 2^63 - 1.
- Every file is read before anything is refused. Too large a supply is then given as the reason
  before any other, with the first such region's name. The rules are checked before the plans, and
  the message names the bidder of the first bad plan in the file.

### Refused rounds
- A round is refused as a whole if it names an unknown bidder, if any bidder's bids are invalid, or
  if it comes after the close. The command prints the rounds before a refused one, and no outcome.
- A bidder's bids are invalid if they name an unknown region, have a price outside the round's
  range, give up more than it holds, or both raise and lower its demand in one region. They're also
  invalid if accepting them all would put it over a cap, its eligibility or a region's whole supply,
  or if they break README.md's rule on upward switches. That last is only given as the reason if
  they're valid in every other way.
- Any round, written or planned, is refused if the cost of all blocks at the next clock prices
  would exceed 2^63 - 1. Only the prices as rounded to their steps have to fit.

### Playing a round
- A bidder may make several bids in one region, such as reductions at two prices.
- The draw that breaks ties is made afresh each round from the seed. The bids have no say in it, and
  nor does the order of the bidders within a round.
- Opposite switches don't trade places where neither region has excess demand. Bids are accepted one
  at a time, and either one alone would leave blocks unsold.
- "Held back by" names what stops one more block once the round's bids are processed, before any
  eligibility shrinks. Of several limits it names the first: supply, the bidder's cap, eligibility.
- The activity rule applies from the first round, and the eligibility that it leaves is rounded
  down.

### Plans
- A plan needs `values`, but they may be empty, as may a region's list. Equal values don't rise.
- Values beyond a region's supply or cap are allowed, and never bid for. They still count towards
  the limit on a plan's total.
- A plan that has nothing to change hands in an empty list, so it isn't silent and has no row.
- If written bids leave a bidder owing more than its budget, its plan chooses nothing, and asks to
  give up every block at the start price.
- Play only goes on by itself with `--plans`. It then does so even if the file has no plans, so long
  as no bidder has any eligibility left.
