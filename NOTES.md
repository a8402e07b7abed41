# Notes

## Open questions
None.

## Rules that must always hold
1. A withdrawal never leaves a wanted block unsold: a reduction or a switch is accepted only as far
   as it leaves demand at least equal to supply.
2. A bidder's eligibility points never increase, and they shrink if it holds back.
3. A bidder's holdings never exceed a cap, or its eligibility points.
4. A switch removes and adds the same whole number of blocks, and no bid moves more than it asked.
5. A price never falls, and it rises to the clock price while demand exceeds supply.
6. A bidder whose reduction or switch is held back, wholly or in part, isn't charged more in that
   round, in the region that it asked to leave, than that bid's price.
7. Only a lack of excess demand ever holds a switch back.
8. No block is sold twice, and each winner pays the final price for just the blocks that it holds.
9. No auction opens with more than 10,000 blocks in a region.
10. A bidder that only ever bids by its plan never owes more than its budget, or more for a block
    than its value, whatever its rivals do.
11. A plan's bids are never invalid, even after hand-written rounds.
12. When every bidder has a plan, the auction closes, unless a round is refused because prices grow
    too high.
13. After the first round, every clock price that's offered in a region with a step is a multiple of
    that step.
14. With no steps, or steps of 1, every report is just as it was before there were steps, apart from
    the table of blocks that are wanted but unsold.
15. Bids that wait can't stall a round: a bid is only tried again when it can move a block.
16. The table of blocks that are wanted but unsold lists just the bidders and regions that meet its
    rule, which README.md gives.
17. Every written bid reaches the auction unchanged, whether or not its bidder has a plan, and each
    round that's reported is the one that the auction played.

## Other rules
- Both kinds of cap hold: a region's cap on the blocks that any one bidder holds there, and a
  bidder's cap on its blocks in all regions together.
- Price order goes by how far a bid's price lies from its region's start price towards its clock
  price, and not by the bare amount.
- Silence asks to drop everything at the start prices, so a bidder that hands in nothing and has no
  plan is never bound to a rise that it didn't agree to.
- Only accepted demand counts as activity. A bidder that bid all its points, but whose bids weren't
  all accepted, can lose the idle ones for good.
- Opposite switches don't trade places where neither region has excess demand. Bids are accepted one
  at a time, and either one alone would leave blocks unsold.
- A round is refused as a whole if any bidder's bids are invalid, or if it names an unknown bidder.
- A bidder's bids are invalid if they name an unknown region, have a price outside the round's
  range, give up more than it holds, or both raise and lower its demand in one region.
- They're also invalid if accepting them all would put the bidder over a cap or its eligibility, or
  over a region's whole supply.
- Too few spare points for an upward switch is only given as the reason if the bidder's bids are
  valid in every other way.
- A bidder may make several bids in one region, such as reductions at two prices.
- The draw that breaks ties between bidders is made afresh each round from the seed, and the bids
  have no say in it. The order of the bidders within a round doesn't matter.
- The part of a bid that isn't accepted lapses at the end of its round. A bidder that still wants
  to leave has to say so again.
- "Held back by" names what stops one more block once the round's bids are processed, before any
  eligibility shrinks. Of several limits it names the first: supply, the bidder's cap, eligibility.
- The activity rule applies from the first round. Eligibility is rounded down, and an increment up.
- Every region gets a clock price, even one without excess demand, since bids may bring it some.
- A clock price is worked out to a whole unit first, and then rounded to its region's step. Only the
  rounded figure has to fit within 2^63 - 1.
- A `price_step` that's left out is 1. It can't be `null`, just as `seed` can't.
- Names are compared exactly. They can't be blank, or repeat among the regions or the bidders.
- An unknown or repeated field in a file is refused.
- Too large a supply is given as the reason before any other for refusing rules. A number above
  2^63 - 1, in that field as in any, makes the file unreadable instead.
- Rules whose total points or total opening value exceed 2^63 - 1 are refused. So is a round after
  which the value of all blocks at the next clock prices would.
- A round after the close is refused. The command prints the rounds before a refused one, and no
  outcome.
- A plan needs `values`, but they may be empty, as may a region's list. Equal values don't rise.
  Values beyond a region's supply or cap are allowed, and never bid for.
- The limit of 2^63 - 1 is on all of a plan's values together, in every region and even beyond the
  supply.
- Every file is read before anything is refused, and the rules are checked before the plans. Of
  several bad plans, the first in the file is named.
- A plan that has nothing to change hands in an empty list, so it isn't silent and has no row.
- A plan doesn't bind written bids. If those leave a bidder owing more than its budget, its plan
  chooses nothing, and asks to give up every block at the start price.
- Play only goes on by itself with `--plans`. It then does so even if the file has no plans, so long
  as no bidder has any eligibility left.
- A round that plans play is refused like a written one if prices grow too high.
