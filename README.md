# Radio License Clock Auction

A library for rehearsing a rising-price auction of regional radio licenses, and a small command that
drives it. It takes the rules and each round's bids, reports the accepted demand after each round,
and ends with the winners and their payments.

## Running it

    stet build
    tmp/main example/rules.json example/bids.json

That prints [example/report.txt](example/report.txt), which ends:

    Closed after 3 rounds

    Winner   Pays  Blocks
    Aster   3,950  3 in Coast, 1 in Hills
    Birch   1,590  1 in Coast, 1 in Hills
    Cedar     410  1 in Hills

    Revenue  5,950
    Unsold   none

If the auction is still open, the report ends with the next round's prices. So to rehearse, begin
with `tmp/main example/rules.json`, and then add one round at a time to a file of bids. The command
exits with 1 if the rules or a round are refused, with 2 if a file or the command line can't be
read, and with 3 if output was lost.

**The rules** ([example](example/rules.json)) are all names and whole numbers.

| Field | Meaning |
|-|-|
| `regions` | Each has a `name`, a `supply` of blocks, the `points` that a block takes up, an `opening_price`, and an optional `cap` on one bidder's blocks there |
| `bidders` | Each has a `name`, its `eligibility` points, and an optional `cap` on its blocks in all |
| `increment_percent` | How far a price can rise in a round |
| `activity_percent` | How much of its eligibility a bidder has to use to keep all of it |
| `seed` | Optional. It decides the draws that break ties |

**The bids** ([example](example/bids.json)) are a list of rounds. A round has a list of changes under
each bidder's name. An empty list keeps the bidder's demand, at up to the clock prices. A bidder
that's left out asks to drop everything at the start prices.

| `type` | Fields | Meaning |
|-|-|-|
| `add` | `region`, `blocks` | Ask for more, at up to the clock price |
| `reduce` | `region`, `blocks`, `price` | Give blocks up once their price reaches `price` |
| `switch` | `from`, `to`, `blocks`, `price` | Move blocks once the price in `from` reaches `price` |

## How a round goes

1. Each region has a start price, and a clock price that's one increment higher. In the first round,
   both are the opening price.
2. Bids go by how far along that range their price is. An addition counts as being at the start
   price, so it ties with the reductions and switches there, and goes ahead of all others. Ties
   between bidders go by the round's draw, and a bidder's own ties in the order that it listed them.
   So if a bidder lists a switch at the start price and then an addition, and each needs its one
   spare point, it gets the switch and not the addition.
3. Each bid is accepted as far as it keeps demand at or above supply in the region that it leaves,
   and keeps its bidder within its caps and points. The rest waits, and goes ahead of later bids if
   room appears in that round.
4. A region that still has excess demand rises to its clock price. Any other stops at the highest
   price at which a block left it, or stays at its start price.
5. A bidder's activity is the points of its accepted demand. If that's under the required share,
   its eligibility falls to the most that this activity would have kept.
6. If no region has excess demand, the auction closes, and each bidder pays the final prices.

[NOTES.md](NOTES.md) has the finer rules, and the choices made where the spec is silent.

## The library

Begin at [src/auction.stet](src/auction.stet). The library does no input or output, and an `Auction`
is a plain value, so you can copy one to try a round two ways. Reports list regions and bidders in
the order of the rules. This example runs from a file in src/.

```stet
import ./auction { Auction, RoundBids }
import ./bids { Addition, Reduction }
import ./rules { Bidder, Region, Rules }

fn main() {
  var auction = Auction.new(Rules {
    regions: [Region { name: "Coast", supply: 2, points: 1, opening_price: 100 }],
    bidders: [Bidder { name: "Aster", eligibility: 2 }, Bidder { name: "Birch", eligibility: 1 }],
    increment_percent: 10,
    activity_percent: 80,
  })

  var bids = RoundBids()
  bids["Aster"] = [:add(Addition { region: "Coast", blocks: 2 })]
  bids["Birch"] = [:add(Addition { region: "Coast", blocks: 1 })]
  Console.print("demand {auction.play(bids).demand}")  // demand [3]

  bids["Aster"] = [:reduce(Reduction { region: "Coast", blocks: 2, price: 104 })]
  bids["Birch"] = []
  Console.print("demand {auction.play(bids).demand}")  // demand [2]

  if auction.outcome() is some(outcome) {
    Console.print("payments {outcome.winners.map(winner => winner.payment)}")  // payments [104, 104]
  }
}
```

## What's proved, and what's tested

**Proved,** for every round that the library finishes:

- A region's demand never falls below its supply, and never falls at all while it's at or below it.
- Eligibility never increases. It shrinks just when a bidder's activity is under the required share.
- Holdings never exceed a region's cap, a bidder's cap or its eligibility.
- Holdings change by just what the round's report accepts, which is at most what each of its orders
  asks. A switch removes and adds the same whole number of blocks.
- Processing doesn't stop while any order has room for one more block.
- A price never falls, and reaches the clock price while demand exceeds supply. It ends the round
  no higher than a refused reduction's price, and no lower than any price at which a block left.
- The auction closes just when no region has excess demand. Each block is then sold once or unsold,
  and each winner pays the final prices for the blocks that it holds.
- A refused round changes nothing.

**Only tested:** which bids are refused, and that the others (and a bidder's silence) become the
right orders; the order of bids across regions, the draw, and a switch's place in the queue; the
reason given for holding a bid back; that a round finishes; and the command's input and output.
Random auctions are compared, round by round, with a plain model.

**Checked at run time:** that no holding goes below zero and no sum overflows. The checks on the
rules and the bids are meant to refuse such input first.

An auction with 400 regions, 60 bidders and 42 rounds takes under a second, and one with 8,000
regions and 80 bidders about 6 s and 500 MB. Opposite switches may have to take turns a block at a
time, which costs about a second for each 30 million blocks moved.
