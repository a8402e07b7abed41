# Reviews

## 2027-01-08, of 49d86c0 (price steps)

**No bug found.**

### What was tried
- 20,000 random auctions through the built command, against a separate model of the rules in
  README.md and NOTES.md. They mixed written bids, invalid bids, silence, plans, caps, fine and
  coarse steps, and numbers up to 2^63 - 1. Every table and exit code agreed. The model took the
  draws that break ties from the program.
- Odd files: steps that aren't positive and whole, repeated names and fields, nulls, files that are
  empty, cut short, doubled or deeply nested, and names with control characters or other scripts.
  Also a link, pipes, and a full disk for the output. Each was handled as documented.
- Large auctions with plans and steps, of 3,200 regions, 2,000 bidders or 10,000 blocks in a region.
  Each took seconds. README.md's library examples ran as shown from another project.

### For the owner to decide
These all follow the written rules, but could hurt a user. Unless it says otherwise, a region has
one block of 1 point that opens at 100, the increment is 10%, and the activity share is 80%.

1. **A coarse step can force a rise of far more than one increment** (the open question in
   NOTES.md), and that can change who wins. Coast opens at 120 with a step of 100, so its clock
   price is 200, where the ticket's nearest multiple is 100. A and B have 1 point each. A's plan
   values Coast at 190 and Hills at 180, and B's values Hills at 300. A never moves to Coast, and
   wins nothing, while Coast goes unsold at 120. Without the step, A wins Coast for 120.
2. **A plan that moves between regions can lose points for good.** A has 2 points, and values Coast
   and Hills at 150 each, and City (2 points) at 198. B has 1 point, and values Coast at 300. In
   round 2, A asks to leave both regions for City. It's let out of Coast but kept in Hills, so it
   can't add City, and its eligibility falls to 1. B wins Coast for 110, and City goes unsold at 100.
3. **A reduction's price only protects its bidder for one round.** A asks to leave Coast at 100, and
   is held back. In the next round it hands in an empty list, and B switches in. B later leaves, and
   A wins Coast for 110. The report doesn't warn that A's reduction has lapsed.
4. **One empty list sets a plan's budget aside.** A's plan values Coast at 100, with a budget of
   100, and B's values it at 108. With the bids `[{}, {"A": []}]`, A pays 108.
5. **The slow cases in README.md have no limit.** 4,000 additions that wait for both a cap and points
   took 5 s, and 8,000 took 19 s. With 400 regions that open at 1,000 with steps of 50, an activity
   share of 1%, and 60 plans that have 401 points in all and value every block at 50,000, the auction
   took 8,080 rounds and 6 s, and printed about 600 MB.

### What's called proved
- No claim says that a `Rehearsal` passes the written bids on to its auction, and the command plays
  every round through one. A scratch copy that threw all written bids away still proved all 215
  claims. The tests caught it.
- "No bidder ends a round with more in a region than its bids ask for at the price there" said more
  than its claim, which lets a block be kept in at exactly the price at which it was given up. That
  happens to Aster in round 2 of the example.

README.md is corrected on both in the next commit.

## 2027-01-08, of ec74bcc (a second look at the same code)

**No bug found.**

### What was tried
- The draw, which the review above took on trust. Over 12,000 seeds (small, negative, far apart and
  near 2^63 - 1), and over 2,400 rounds of one auction, it favored no order of the bidders. It showed
  no link between one round or seed and the next.
- 3,000 auctions built from a known answer: with no budgets and points to spare, the highest values
  in a region win, at the highest losing value. Every price and total worth agreed, with steps or
  without.
- 3,000 auctions of plans, played again with all or some of their bids copied from the report into a
  file of bids, or with the plans in another order. The reports agreed, but for "(by plan)". Another
  3,000, with no steps or steps of 1, matched a build from before there were steps, byte for byte.
- The library from another project, with 500 seeds: playing copies, going on after a refused round,
  and going on after `play_on`'s callback failed. None of that changed the rounds that followed.
- The command line, files given in the wrong place, a byte order mark, CRLF, UTF-16, numbers such as
  `1e3`, bids of the wrong shape, names repeated through escapes, and names that resemble the
  report's own text. Each was read rightly or refused with its reason, except for item 6 below.
- 80,000 tied bidders, 80,000 tied regions, 2,000 written rounds, and a ring of 1,600 bidders who
  pass 10,000 blocks along one at a time. Each took under 2 s.

### For the owner to decide
The five items above are still open. These also break no written rule, and have the same defaults.

6. **A second `--plans` silently replaces the first.** A and B have 1 point each. a.json has A's
   plan, which values Coast at 200, and b.json has B's, at 150. With the bids `[{}]` and
   `--plans a.json --plans b.json`, A never bids, B wins Coast for 100, and the exit code is 0. The
   first file isn't even opened. Many commands work so, but someone who keeps a file for each bidder
   gets no warning.
7. **A plan only moves between regions if its budget covers both at once.** A and B have 1 point
   each. A's plan values Coast at 200 and Hills at 190, with a budget of 200, and B's values Coast
   at 300. A bids Coast up to 200 and wins nothing, while Hills goes unsold at 100. Without the
   budget, A wins Hills for 100, and B pays 121 for Coast. So a budget of twice what A would have
   spent costs it the block, and costs B 79.
8. **A plan leaves room for a rise that may never come.** A is the only bidder, with 2 points and a
   budget of 290. It values Coast at 300 and Hills at 200. Coast opens at 120 with a step of 100, so
   A sets 200 aside for it, and doesn't bid for Hills. The auction closes in round 1 with Hills
   unsold, though both would have cost 220. Without the step, A wins both.
9. **Two bidders who ask to trade places both stay where they are.** A holds Coast and B holds
   Hills, while a third region keeps the auction open. Each asks to switch to the other's region at
   100, and both are held back, though the trade would leave nothing unsold. If that round closes
   the auction, each pays for the block that it asked to leave.
