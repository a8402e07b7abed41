# Reviews

## 2027-01-08, of 49d86c0 (price steps)

**No bug found.**

### What was tried
- 20,000 random auctions through the built command, against a separate model of the rules in
  README.md and NOTES.md. They mixed written bids, invalid bids, silence, plans, caps, fine and
  coarse steps, and numbers up to 2^63 - 1. Every table and exit code agreed. The model took the
  draws that break ties from the program.
- Odd files: steps that aren't positive and whole, repeated names and fields, nulls, files that are
  empty, cut short, doubled or deeply nested, and names with control characters or other scripts.
  Also a link, pipes, and a full disk for the output. Each was handled as documented.
- Large auctions with plans and steps, of 3,200 regions, 2,000 bidders or 10,000 blocks in a region.
  Each took seconds. README.md's library examples ran as shown from another project.

### For the owner to decide
These all follow the written rules, but could hurt a user. Unless it says otherwise, a region has
one block of 1 point that opens at 100, the increment is 10%, and the activity share is 80%.

1. **A coarse step can force a rise of far more than one increment** (the open question in
   NOTES.md), and that can change who wins. Coast opens at 120 with a step of 100, so its clock
   price is 200, where the ticket's nearest multiple is 100. A and B have 1 point each. A's plan
   values Coast at 190 and Hills at 180, and B's values Hills at 300. A never moves to Coast, and
   wins nothing, while Coast goes unsold at 120. Without the step, A wins Coast for 120.
2. **A plan that moves between regions can lose points for good.** A has 2 points, and values Coast
   and Hills at 150 each, and City (2 points) at 198. B has 1 point, and values Coast at 300. In
   round 2, A asks to leave both regions for City. It's let out of Coast but kept in Hills, so it
   can't add City, and its eligibility falls to 1. B wins Coast for 110, and City goes unsold at 100.
3. **A reduction's price only protects its bidder for one round.** A asks to leave Coast at 100, and
   is held back. In the next round it hands in an empty list, and B switches in. B later leaves, and
   A wins Coast for 110. The report doesn't warn that A's reduction has lapsed.
4. **One empty list sets a plan's budget aside.** A's plan values Coast at 100, with a budget of
   100, and B's values it at 108. With the bids `[{}, {"A": []}]`, A pays 108.
5. **The slow cases in README.md have no limit.** 4,000 additions that wait for both a cap and points
   took 5 s, and 8,000 took 19 s. With 400 regions that open at 1,000 with steps of 50, an activity
   share of 1%, and 60 plans that have 401 points in all and value every block at 50,000, the auction
   took 8,080 rounds and 6 s, and printed about 600 MB.

### What's called proved
- No claim says that a `Rehearsal` passes the written bids on to its auction, and the command plays
  every round through one. A scratch copy that threw all written bids away still proved all 215
  claims. The tests caught it.
- "No bidder ends a round with more in a region than its bids ask for at the price there" said more
  than its claim, which lets a block be kept in at exactly the price at which it was given up. That
  happens to Aster in round 2 of the example.

README.md is corrected on both in the next commit.
