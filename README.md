# Radio License Clock Auction

This program lets mobile operators and regulators rehearse an auction of regional radio licenses
before they hold it. You give it the rules and each round's bids. It reports who holds what after
each round, and at the end, who wins and what they pay. It's a Stet library with a small command.

## How the auction works

Each region has a *supply* of identical licenses, called *blocks*. Bidders say how many blocks they
want in each region, and the requests that have been accepted make up its *demand*. While demand
exceeds supply, the price rises, round by round. In each round it can go from its *start price* up
to a *clock price* that's one increment higher.

As prices rise, a bidder can give blocks up, or switch them to another region. But it's *held back*
if leaving would take demand below supply, so a withdrawal never leaves a wanted block unsold. The
auction closes when no region has excess demand, and each bidder pays the final prices.

Each block counts for a number of *points*, which depends on its region. A bidder's *eligibility* is
the most points that it may hold, and its *activity* is the points that it does hold. If its
activity is too low after a round, its eligibility shrinks for good, so nobody can sit out the early
rounds and come in late. The rules may also set *caps* on how many blocks one bidder holds.

## Running an auction

Build the command, and give it a file of rules and a file of bids:

    stet build
    tmp/main example/rules.json example/bids.json

That prints [a report of each round](example/report.txt), and ends with the outcome:

    Closed after 3 rounds

    Winner   Pays  Blocks
    Aster   3,950  3 in Coast, 1 in Hills
    Birch   1,590  1 in Coast, 1 in Hills
    Cedar     410  1 in Hills

    Revenue  5,950
    Unsold   none

If the auction is still open, the report ends with the next round's prices instead. So to rehearse,
begin with `tmp/main example/rules.json`, and then add one round at a time to a file of bids.

The command exits with 1 if it refuses the rules, a plan or a round, with 2 if it can't read a file
or the command line, and with 3 if its output was lost.

### The rules

The rules are a JSON file of names and whole numbers, such as [this one](example/rules.json).

| Field | Meaning |
|-|-|
| `regions` | Each has a `name`, a `supply` of at most 10,000 blocks, the `points` of one block and an `opening_price`. It may have a `cap` on one bidder's blocks there, and a [`price_step`](#price-steps). |
| `bidders` | Each has a `name` and its opening `eligibility`. It may have a `cap` on its blocks in all regions together. |
| `increment_percent` | This is how far a price can rise in a round, before any rounding. |
| `activity_percent` | This is how much of its eligibility a bidder has to use to keep all of it. |
| `seed` | This is optional, and decides the draws that break ties. |

### The bids

The bids are a JSON list of rounds, such as [this one](example/bids.json). In each round, a bidder
lists the changes that it wants under its name. This is the example's second round:

    {
      "Aster": [{"type": "reduce", "region": "Hills", "blocks": 2, "price": 410}],
      "Birch": [{"type": "switch", "from": "Coast", "to": "Hills", "blocks": 1, "price": 1060}],
      "Cedar": []
    }

| `type` | Fields | Meaning |
|-|-|-|
| `add` | `region`, `blocks` | Ask for more blocks, at up to the clock price. |
| `reduce` | `region`, `blocks`, `price` | Give blocks up once their price reaches `price`. |
| `switch` | `from`, `to`, `blocks`, `price` | Move blocks once the price in `from` reaches `price`. |

A bidder keeps whatever its bids leave alone, at up to the clock prices, so an empty list keeps
everything. A bidder that's left out, and has no plan, asks to drop everything at the start prices.

Bids have two limits that are easy to miss:

- **A bid that's held back lapses at the end of its round.** An empty list in the next round agrees
  to the rise, so a bidder that still wants to leave has to ask again.
- **A bidder may only ask for a switch that it already has the points for.** Otherwise it has to
  write the move as a reduction and an addition. [Upward switches](#upward-switches) has the rule.

## Letting plans bid

A *plan* bids for a bidder, so that nobody has to write its bids. It says what blocks are worth to
that bidder, and may set a budget.

    tmp/main example/rules.json --plans example/plans.json

That prints [a report](example/planned_report.txt) in which a plan's bids end in "(by plan)". After
the winners, it has a row for each bidder with a plan, in the order of the rules:

    Bidder  Worth  Gain
    Aster   2,020   370
    Birch   3,180   330
    Cedar   1,950   300

Worth is the value of the blocks that the bidder won, and gain is that less its payment. If a plan
wanted a block that went unsold, [one more table](#blocks-that-are-wanted-but-unsold) says so.

The plans are under their bidders' names, all in [one file](example/plans.json), and a second
`--plans` exits with 2. A plan's numbers are positive and whole.

| Field | Meaning |
|-|-|
| `values` | Under a region's name, this lists what its first, second and later blocks are worth. Unlisted blocks are worth nothing. |
| `budget` | This is optional, and is the most that the plan lets its bidder owe. |

A plan is refused before any round if its bidder or a region is unknown, if a region's values rise,
or if all its values total more than 2^63 - 1.

You can pass a file of bids too. In those rounds, a bidder that's named bids as written, and one
that's left out bids by its plan. After them, play goes on while every bidder has a plan or no
eligibility left. So to face planned rivals round by round, give yourself no plan.

Plans have three limits:

- Any written list, even an empty one, can take a bidder past its plan's budget, or make its gain
  negative.
- A plan only moves between regions if its budget covers both at once, since it may be kept in the
  one that it leaves. It can also lose points by moving, if only part of the move is accepted.
- A coarse [price step](#price-steps) can keep a plan from a block that it could have afforded. The
  plan goes by the rounded clock price and leaves room for the next rounded rise, though neither may
  ever be charged.

## What's proved, and what's only tested

Stet's prover has checked these promises for all rules and bids:

- **Limits hold.** Nobody holds more than a cap or its eligibility allows. Eligibility never
  increases, and it shrinks just when a bidder's activity is too low.
- **Withdrawals leave nothing unsold.** A region that a block leaves still has demand for its whole
  supply, and nothing else ever holds back a reduction or a switch.
- **Bids are played as they were handed in,** in price order, and each is accepted as far as the
  rules allow. A switch removes and adds the same number of blocks.
- **A bid's price protects its bidder for that round.** It may be kept in at that price or below,
  but never above it.
- **Prices follow the rules below.** They never fall, and they reach the clock price while demand
  exceeds supply. Clock prices are rounded to their steps.
- **The bill is right.** The auction closes just when no region has excess demand. No block is sold
  twice, and each winner pays the final prices for just the blocks that it holds.
- **Invalid bids are refused,** and a refused round changes nothing. A valid round of an open
  auction is only refused if prices grow too high, which means that one more rise after its clock
  prices would take the cost of all blocks above 2^63 - 1.
- **Every round ends,** after at most one try for each bid and one for each block that it accepts.
- **A plan keeps to its budget and its values,** whatever its rivals do, so long as its bidder is
  never named in a written round. Its bids are never invalid. If every bidder has a plan, the
  auction closes, unless prices grow too high.
- **The blocks that are wanted but unsold** are just those that meet the rule below.
- **The command reports the rounds that it played,** and plays the written ones unchanged and in
  order, once it has read them.

These things are only tested:

- The draw that breaks ties is fair, and is made afresh each round.
- Large auctions finish in good time.
- A plan chooses the blocks and prices that are described below, and its worth and gain are right.
  The proofs would also hold of a plan that never bid.
- The command reads its arguments and files rightly, and passes on the rules and plans. Its printed
  words and numbers, its reasons for refusing and its exit codes are right.
- No input makes a sum overflow, a holding go below zero or a position go out of range. Those are
  checked as the program runs, and would stop it. The proofs are about runs that aren't stopped.

The tests also compare random auctions with a separate, plain model, bid by bid. To run all of the
checks, use `stet prove --thorough` and then `stet test --thorough --scripts`.

## How long it takes

An auction of 400 regions, 60 bidders and 42 rounds takes under a second, with written bids or with
plans. Memory grows with the regions times the bidders. Time grows with the rounds, and with the
blocks that plans choose. A small increment or very little excess demand can mean hundreds or
thousands of rounds, which take seconds and can print hundreds of megabytes. Bidders who trade
places may have to take turns a block at a time, which costs 1 or 2 ms for a bid of 10,000 blocks.

## The finer rules

[NOTES.md](NOTES.md) says which bids are invalid, and has the smallest details.

### How a round goes

1. Each region has a start price and a clock price, even if it has no excess demand. In the first
   round, both are the opening price.
2. Bids are put in order by how far along their region's range their price is. An addition counts as
   being at the start price. Ties between bidders go by the round's draw, and a bidder's own ties go
   in the order that it listed them.
3. Each bid is accepted as far as it keeps demand at or above supply in the region that it leaves,
   and keeps its bidder within its caps and eligibility. The rest waits, and goes ahead of later
   bids if it can move later in that round.
4. A region that still has excess demand rises to its clock price. Any other stops at the highest
   price at which a block left it, or stays at its start price.
5. If a bidder's activity is under the required share, its eligibility falls to the most that this
   activity would have kept. Only accepted demand counts, so a bidder can lose points that it bid.

### Price steps

A region's `price_step` makes its clock prices round figures. It's a positive whole number, and 1 if
it's left out. The start price is raised by one increment, up to a whole unit, and then rounded to
the nearest multiple of the step. Halfway rounds up. With a 10% increment and a step of 50, 1,230
gives 1,353 and so 1,350.

If that multiple isn't above the start price, the first one that is takes its place, which can be
far more than one increment. With a step of 500, 1,000 gives 1,500. The opening price isn't rounded.
A bid may name any whole price in the round's range, and a region's price may stop there.

### Upward switches

A switch is *upward* if a block takes more points in `to` than in `from`. Its *extra points* are
that difference times its blocks. A bidder's *spare points* are its eligibility less its activity,
as the round begins. If it hands in any upward switch, its spare points have to cover the extra
points of all of those, plus the points of all its additions, or the round is refused. Points that
its other bids would free don't count, since those may be held back. Without an upward switch, an
addition may wait for points.

### How a plan bids

Reductions may be held back, so a plan tracks its *risk* in each region, which is the most that it
could owe there after this round. That begins as its blocks times the start price. Each choice and
reduction below may raise it, and nothing lowers it.

1. It lists the blocks that are worth at least their clock price, by value less clock price, per
   point, highest first, compared exactly. Ties go by the rules' order of regions, and then first
   block first.
2. It goes down the whole list. It chooses each block that, with those chosen before, fits the
   supply, both caps and eligibility, and keeps both of these within the budget:
   - Total risk, with this region's raised to its chosen blocks times its clock price.
   - This block's clock price, plus each earlier choice's clock price raised by one increment and
     rounded to its region's step, just as a clock price is. This leaves room for next round's rise.
3. It bids region by region, in the rules' order. It adds, in one bid, chosen blocks beyond those
   held. It reduces held blocks beyond those chosen, last block first. The kth block's price is the
   highest in the round's range that's at most its value and keeps total risk within the budget,
   with this region's raised to k times that price. Failing that, it's the start price. A region's
   reductions at one price form one bid.

A plan never switches. Its bids are processed just as if they were written.

### Blocks that are wanted but unsold

A block may go unsold though a plan wanted it, so that needn't mean that it opened too high. A
closed auction's report then ends with a table such as this:

    Bidder  Wanted but unsold  Value  Price
    Aster   Hills                190    100

A bidder with a plan, even one that bid by hand, gets a row for each region with an unsold block
where one more block, added to all that it won:

- is worth at least the region's final price,
- fits both caps, and the eligibility that the rules gave it at the opening,
- and keeps its payment within its budget, if it has one.

Value is that next block's, and Price is the final price. Each row is judged alone, so two rows may
be about the same block, or ask for more than one budget covers. Rows go by the rules' order of
bidders, and then of regions.

## Using the library

To use the library in a project of your own, run `stet add DIR/src radio/auction` there, where DIR
is this folder. Begin at [src/auction.stet](src/auction.stet). The library does no input or output,
and an `Auction` is a plain value, so you can copy one to try a round two ways. Its reports list
regions and bidders in the order of the rules.

```stet
import radio/auction { Auction, RoundBids }
import radio/auction/bids { Addition, Reduction }
import radio/auction/rules { Bidder, Region, Rules }

fn main() {
  var auction = Auction.new(Rules {
    regions: [Region { name: "Coast", supply: 2, points: 1, opening_price: 100 }],
    bidders: [Bidder { name: "Aster", eligibility: 2 }, Bidder { name: "Birch", eligibility: 1 }],
    increment_percent: 10,
    activity_percent: 80,
  })

  var bids = RoundBids()
  bids["Aster"] = [:add(Addition { region: "Coast", blocks: 2 })]
  bids["Birch"] = [:add(Addition { region: "Coast", blocks: 1 })]
  Console.print("demand {auction.play(bids).demand}")  // demand [3]

  bids["Aster"] = [:reduce(Reduction { region: "Coast", blocks: 2, price: 104 })]
  bids["Birch"] = []
  Console.print("demand {auction.play(bids).demand}")  // demand [2]

  if auction.outcome() is some(outcome) {
    Console.print("payments {outcome.winners.map(winner => winner.payment)}")  // payments [104, 104]
  }
}
```

For plans, use a `Rehearsal` ([src/rehearsal.stet](src/rehearsal.stet)), which holds an auction. Its
`play` takes a written round, and `play_on` or `play_on_quietly` plays the rounds after those. At
the close, `scores` and `wanted_but_unsold` give the rows of the report's two tables on plans.

```stet
import radio/auction/plans { Plan, Plans }
import radio/auction/rehearsal { Rehearsal }
import radio/auction/rules { Bidder, Region, Rules }

fn main() {
  rules = Rules {
    regions: [Region { name: "Coast", supply: 1, points: 1, opening_price: 100 }],
    bidders: [Bidder { name: "Aster", eligibility: 1 }, Bidder { name: "Birch", eligibility: 1 }],
    increment_percent: 10,
    activity_percent: 80,
  }

  var plans = Plans()
  plans["Aster"] = Plan { values: Map.of_pairs([("Coast", [150])]) }
  plans["Birch"] = Plan { values: Map.of_pairs([("Coast", [200])]), budget: 125 }

  var rehearsal = Rehearsal.new(rules, plans), prices = List<Int>()
  rehearsal.play_on(played => prices.push(played.report.prices[0]))
  Console.print("prices {prices}")  // prices [100, 110, 121, 125]

  if rehearsal.scores() is some(scores) {
    Console.print("gains {scores.map(score => score.gain)}")  // gains [25, 0]
  }
}
```
