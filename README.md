# Radio License Clock Auction

A library for rehearsing a rising-price auction of regional radio licenses, and a small command that
drives it. It takes the rules and each round's bids, reports the accepted demand after each round,
and ends with the winners and their payments. Bids are written by hand, or made by [plans](#plans).

## Running it

    stet build
    tmp/main example/rules.json example/bids.json

That prints [example/report.txt](example/report.txt), which ends:

    Closed after 3 rounds

    Winner   Pays  Blocks
    Aster   3,950  3 in Coast, 1 in Hills
    Birch   1,590  1 in Coast, 1 in Hills
    Cedar     410  1 in Hills

    Revenue  5,950
    Unsold   none

If the auction is still open, the report ends with the next round's prices. So to rehearse, begin
with `tmp/main example/rules.json`, and then add one round at a time to a file of bids. The command
exits with 1 if the rules, a plan or a round are refused, with 2 if a file or the command line can't
be read, and with 3 if output was lost.

**The rules** ([example](example/rules.json)) are all names and whole numbers.

| Field | Meaning |
|-|-|
| `regions` | Each has a `name`, a `supply` of blocks, the `points` that a block takes up, an `opening_price`, an optional `cap` on one bidder's blocks there, and an optional `price_step` |
| `bidders` | Each has a `name`, its `eligibility` points, and an optional `cap` on its blocks in all |
| `increment_percent` | How far a price can rise in a round, before it's rounded to a step |
| `activity_percent` | How much of its eligibility a bidder has to use to keep all of it |
| `seed` | Optional. It decides the draws that break ties |

A region's `supply` may be at most 10,000. Rules with more are refused, and the message names the
first such region.

**A `price_step` makes a region's clock prices round figures.** It's a positive whole number, and 1
if it's left out. The library's `Region` has the same field.

    {"name": "Coast", "supply": 4, "points": 2, "opening_price": 1230, "price_step": 50}

The start price is raised by one increment, up to a whole unit, and then rounded to the nearest
multiple of the step. Halfway rounds up. With a 10% increment, 1,230 gives 1,353 and so 1,350. A
clock price has to be a rise, so if that multiple isn't above the start price, the first one that is
takes its place: with a step of 500, 1,000 gives 1,500. That can be far more than one increment. The
opening price isn't rounded. A bid may name any whole price in the round's range, and a region's
price may stop there.

**The bids** ([example](example/bids.json)) are a list of rounds. A round has a list of changes under
each bidder's name. An empty list keeps the bidder's demand, at up to the clock prices. A bidder
that's left out, and has no plan, asks to drop everything at the start prices.

| `type` | Fields | Meaning |
|-|-|-|
| `add` | `region`, `blocks` | Ask for more, at up to the clock price |
| `reduce` | `region`, `blocks`, `price` | Give blocks up once their price reaches `price` |
| `switch` | `from`, `to`, `blocks`, `price` | Move blocks once the price in `from` reaches `price` |

**A reduction or a switch that's held back lapses** at the end of its round. So an empty list in the
next round agrees to the rise, and a bidder that still wants to leave has to ask again.

**A switch's price is a firm limit,** as a reduction's is, so a bidder may only ask for a switch that
it already has the points for. A switch is *upward* if a block takes more points in `to` than in
`from`, and its *extra points* are that difference times its blocks. A bidder's *spare points* are
its eligibility less the points of what it holds, as the round begins. If it hands in any upward
switch, the extra points of all of those, plus the points of all its additions, must be at most its
spare points, or the round is refused. Points that its reductions or other switches would free don't
count, since those may be held back. The move can be written as a reduction and an addition instead:
without an upward switch, an addition may wait for points.

## How a round goes

1. Each region has a start price, and a clock price that's one increment higher, rounded to its
   step. In the first round, both are the opening price.
2. Bids go by how far along that range their price is. An addition counts as being at the start
   price, so it ties with the reductions and switches there, and goes ahead of all others. Ties
   between bidders go by the round's draw, and a bidder's own ties in the order that it listed them.
3. Each bid is accepted as far as it keeps demand at or above supply in the region that it leaves,
   and keeps its bidder within its caps and points. The rest waits, and goes ahead of later bids if
   room appears in that round.
4. A region that still has excess demand rises to its clock price. Any other stops at the highest
   price at which a block left it, or stays at its start price.
5. A bidder's activity is the points of its accepted demand. If that's under the required share,
   its eligibility falls to the most that this activity would have kept.
6. If no region has excess demand, the auction closes, and each bidder pays the final prices.

[NOTES.md](NOTES.md) has the finer rules, and the choices made where the spec is silent.

## Plans

A *plan* bids for a bidder, so that nobody has to write its bids.

    tmp/main example/rules.json --plans example/plans.json

That prints [example/planned_report.txt](example/planned_report.txt), which ends:

    Closed after 3 rounds

    Winner   Pays  Blocks
    Aster   1,650  1 in Coast, 1 in Hills
    Birch   2,850  2 in Coast, 1 in Hills
    Cedar   1,650  1 in Coast, 1 in Hills

    Revenue  6,150
    Unsold   none

    Bidder  Worth  Gain
    Aster   2,020   370
    Birch   3,180   330
    Cedar   1,950   300

A plan's bids end in "(by plan)". The table of worth and gain has a row for each bidder with a plan,
in the order of the rules. Worth is the value of the blocks that it won. Gain is worth less payment,
and written bids can make it negative.

**A block may go unsold though a plan wanted it,** so that needn't mean that it opened too high. A
closed auction's report then ends with one more table:

    Bidder  Wanted but unsold  Value  Price
    Aster   Hills                190    100

A bidder with a plan, even one that bid by hand, gets a row for each region with an unsold block
where one more block, added to all that it won:

- is worth at least the region's final price,
- fits both caps, and the eligibility that the rules gave it at the opening,
- and keeps its payment within its budget, if it has one.

Value is that next block's, and Price is the final price. Each row is judged alone, so two rows may
be about the same block, or ask for more than one budget covers. Rows go by the rules' order of
bidders, and then of regions.

**The plans** ([example](example/plans.json)) are under their bidders' names, all in one file. A
second `--plans` is refused with exit code 2. A plan's numbers are positive and whole.

| Field | Meaning |
|-|-|
| `values` | Under a region's name, what its first, second and later blocks are worth. Unlisted blocks are worth nothing |
| `budget` | Optional. The most that the plan lets its bidder owe |

A plan is refused before any round if its bidder or a region is unknown, if a region's values rise,
or if all its values total more than 2^63 - 1. The message names its bidder.

**Who bids.** In a written round, a bidder that's named bids as written, even an empty list. One
that's left out bids by its plan, or is silent if it has none. After the written rounds, play goes
on while every bidder has a plan or no eligibility left. Otherwise the report ends with the next
prices. So to face planned rivals round by round, give yourself no plan, and pass your bids too.

**How a plan bids.** Reductions may be held back, so a plan tracks its *risk* in each region: the
most that it could owe there after this round. That begins as blocks held times start price. Each
choice and reduction below may raise it, and nothing lowers it.

1. It lists the blocks that are worth at least their clock price, by value less clock price, per
   point, highest first, compared exactly. Ties go by the rules' order of regions, and then first
   block first.
2. It goes down the whole list. It chooses each block that, with those chosen before, fits the
   supply, both caps and eligibility, and keeps both of these within the budget:
   - Total risk, with this region's raised to its chosen blocks times its clock price.
   - This block's clock price, plus each earlier choice's clock price raised by one increment and
     rounded to its region's step, just as a clock price is. This leaves room for next round's rise.
3. It bids region by region, in the rules' order. It adds, in one bid, chosen blocks beyond those
   held. It reduces held blocks beyond those chosen, last block first. The kth block's price is the
   highest in the round's range that's at most its value and keeps total risk within the budget,
   with this region's raised to k times that price. Failing that, it's the start price. A region's
   reductions at one price form one bid.

A plan never switches. Its bids are processed just as if they were written.

**A plan has limits:**

- Any written list, even an empty one, can take a bidder past its plan's budget.
- A plan only moves between regions if its budget covers both at once, since it may be kept in the
  one that it leaves. It can also lose points by moving, if only part of the move is accepted.
- A coarse step can keep a plan from a block that it could have afforded. The plan goes by the
  rounded clock price and leaves room for the next rounded rise, though neither may ever be charged.

## The library

Begin at [src/auction.stet](src/auction.stet). The library does no input or output, and an `Auction`
is a plain value, so you can copy one to try a round two ways. Reports list regions and bidders in
the order of the rules. To use it in a project of your own, run `stet add DIR/src radio/auction`
there, where DIR is this folder.

```stet
import radio/auction { Auction, RoundBids }
import radio/auction/bids { Addition, Reduction }
import radio/auction/rules { Bidder, Region, Rules }

fn main() {
  var auction = Auction.new(Rules {
    regions: [Region { name: "Coast", supply: 2, points: 1, opening_price: 100 }],
    bidders: [Bidder { name: "Aster", eligibility: 2 }, Bidder { name: "Birch", eligibility: 1 }],
    increment_percent: 10,
    activity_percent: 80,
  })

  var bids = RoundBids()
  bids["Aster"] = [:add(Addition { region: "Coast", blocks: 2 })]
  bids["Birch"] = [:add(Addition { region: "Coast", blocks: 1 })]
  Console.print("demand {auction.play(bids).demand}")  // demand [3]

  bids["Aster"] = [:reduce(Reduction { region: "Coast", blocks: 2, price: 104 })]
  bids["Birch"] = []
  Console.print("demand {auction.play(bids).demand}")  // demand [2]

  if auction.outcome() is some(outcome) {
    Console.print("payments {outcome.winners.map(winner => winner.payment)}")  // payments [104, 104]
  }
}
```

For plans, use a `Rehearsal` ([src/rehearsal.stet](src/rehearsal.stet)), which holds an auction. Its
`play` takes a written round, and `play_on` or `play_on_quietly` plays the rounds after those. At
the close, `scores` and `wanted_but_unsold` give the rows of the report's two tables on plans.

```stet
import radio/auction/plans { Plan, Plans }
import radio/auction/rehearsal { Rehearsal }
import radio/auction/rules { Bidder, Region, Rules }

fn main() {
  rules = Rules {
    regions: [Region { name: "Coast", supply: 1, points: 1, opening_price: 100 }],
    bidders: [Bidder { name: "Aster", eligibility: 1 }, Bidder { name: "Birch", eligibility: 1 }],
    increment_percent: 10,
    activity_percent: 80,
  }

  var plans = Plans()
  plans["Aster"] = Plan { values: Map.of_pairs([("Coast", [150])]) }
  plans["Birch"] = Plan { values: Map.of_pairs([("Coast", [200])]), budget: 125 }

  var rehearsal = Rehearsal.new(rules, plans), prices = List<Int>()
  rehearsal.play_on(played => prices.push(played.report.prices[0]))
  Console.print("prices {prices}")  // prices [100, 110, 121, 125]

  if rehearsal.scores() is some(scores) {
    Console.print("gains {scores.map(score => score.gain)}")  // gains [25, 0]
  }
}
```

## What's proved, and what's tested

The proofs hold for every call that a run-time check doesn't stop (see below).

**Proved of an `Auction`,** for the bids that it's given:

- An auction opens with nothing held, at the rules' prices and eligibility. Rules are refused just
  when a region has more than 10,000 blocks, a name repeats or a total is too large.
- A round with invalid bids, as NOTES.md defines them, is refused. A refused round changes nothing.
- A valid round of an open auction is only refused if *prices grow too high*: one more rise after
  this round's clock prices would take the value of all blocks above 2^63 - 1.
- A round's report lists each bid that was handed in, once and unchanged. The only bids that it adds
  give up a silent bidder's blocks at the start prices.
- The bids are in price order across all regions. Ties go by the round's draw, which has each bidder
  once, and then as the bidder listed them.
- Bids take turns. A bid only gets a turn if no earlier one has room to move a block, and it's then
  accepted as far as there's room.
- Every round finishes, and by then no bid has room for one more block. Each bid that's held back
  names the limit that one more block would break.
- A round has at most one turn for each bid and one for each block that it accepts, however many
  bids wait.
- Holdings change by just what the report accepts, which is at most what each bid asks. A switch
  removes and adds the same whole number of blocks.
- A region that any block leaves, by a reduction or a switch, ends the round with demand at least
  equal to its supply. No other region's demand falls.
- Holdings never exceed a region's cap, a bidder's cap or its eligibility.
- Eligibility never increases. It shrinks just when a bidder's activity is under the required share.
- Only a lack of excess demand ever holds back a reduction or a switch. No block leaves a region
  while an earlier reduction or switch there is still waiting.
- A price never falls. It reaches the clock price while demand exceeds supply. Otherwise it's the
  highest price at which a block left, or the start price if none did.
- A bidder that asks to give up a block is never kept in above the price that it named, in that
  round. It may be kept in at that price or below, and then has to ask again in the next round.
- After the first round, every clock price of an open auction is a multiple of its region's step,
  and is above its start price. Of all such prices it's the nearest to one increment's rise, with
  halfway rounding up. With a step of 1, it's just one increment higher.
- The auction closes just when no region has excess demand. Each block is then sold once or unsold.
  Each bidder with a block is listed as a winner just once, and pays the final prices for the blocks
  that it holds. Nobody else is listed.

**Proved of a `Rehearsal`,** so that all of that holds of its rounds too:

- Every written bid reaches its auction unchanged, whether or not the bidder has a plan. The only
  other bids are those of bidders that have a plan and were left out, and just those are marked as
  planned.
- `play` plays just one round of its auction, keeps it, and returns that round's report or refusal.

**Proved of plans,** in a `Rehearsal`:

- Plans are refused just when a bidder or a region is unknown, a region's values rise or a plan's
  total is too large. Otherwise each bidder gets the values and the budget that are under its name.
- A bidder that only ever bids by its plan never owes more than its budget, or more for a block than
  its value, whatever its rivals do. Naming it in a written round, even with an empty list, ends
  that promise.
- A plan's bids are never invalid, even after written rounds. So if the auction is open and the
  written bids are valid, a round is only refused if prices grow too high.
- When every bidder has a plan, playing on comes to an end. The auction is then closed, unless a
  round was refused because prices grew too high.
- At the close, `wanted_but_unsold` lists just the bidders and regions that meet the rule above,
  once each and in order, with the next block's value and the final price. Until then it's none.

**Proved of the command:**

- It plays the rounds that it decodes from the file of bids, unchanged and in order, through a
  `Rehearsal`. Any later round has no written bids. It only succeeds if every round was played.
- It prints each round once, from the report that the auction returned, before it plays the next.
  The winners, or the next prices, come from the auction that played those rounds.

**Only tested:**

- That the draw is fair, and made afresh each round from the seed.
- Which reason is given for refusing rules, a plan or a round.
- Which blocks a plan chooses, the room that it leaves for next round's rise, and the prices of its
  reductions. The proofs above would also hold of a plan that never bid for anything.
- That with no steps, or steps of 1, whole reports are as they were before there were steps, apart
  from the table of blocks that are wanted but unsold.
- Each plan's worth and gain.
- The rest of the command: reading its command line and JSON, passing on the rules and plans, the
  words and numbers that it prints, and its exit codes.
- How long a round or an auction takes. The limit on a round's turns is proved, but not the time
  that each takes (see below).

Random auctions, with and without plans and steps, are compared with a plain model, round by round
and bid by bid.

**Checked at run time:** that no holding goes below zero, no sum overflows and no position is out of
range. The checks on the rules, the plans and the bids are meant to refuse such input first. That's
only tested, by random auctions with small numbers and with numbers up to 2^63 - 1.

An auction with 400 regions, 60 bidders and 42 rounds takes under a second, and one with 8,000
regions and 80 bidders about 5 s and 500 MB. Memory grows with the regions times the bidders.

With 400 regions of 14 blocks and 60 plans that value every block, 42 rounds take under a second.
The 389 rounds of a 1% increment take 5 s. Time grows with the rounds and with the blocks that plans
choose or hold: 1,000 blocks in each region take 40 s and 1 GB, from 156 MB of plans. If demand only
just exceeds supply, few prices rise in each round, so even with one block in each region an auction
can take 6,000 rounds, 10 s and 350 MB of report.

Bids that wait cost little: a round in which 16,000 of one bidder's 40,000 bids wait for both its
cap and its points takes under a second. But bidders who trade places, by switches or by reductions
and additions, may have to take turns a block at a time. A bid moves at most 10,000 blocks, so that
costs 1 or 2 ms for each bid. Two bidders who trade 10,000 blocks in each of 2,000 pairs of regions
take 5 s, from files of 1 MB.
