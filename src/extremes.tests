// Plays auctions whose numbers are close to the largest Int. The claims only cover calls that
// return, and the model's numbers are small, so neither would notice an overflow.
import random
import ./auction { Auction, RoundBids, RoundError }
import ./bids { Bid }
import ./helpers { add, reduce, switch }
import ./plans { Plan, Plans }
import ./rehearsal { Rehearsal }
import ./report { ending_text, round_text }
import ./rules { Bidder, Count, Positive, Region, Rules, RulesError, max_supply }

const quintillion = 1_000_000_000_000_000_000

test "the largest points and prices are ordered, shrunk and billed exactly" {
  var auction = Auction.new(Rules {
    regions: [
      Region { name: "north", supply: 1, points: quintillion, opening_price: 2 * quintillion },
      Region { name: "south", supply: 1, points: quintillion, opening_price: 4 * quintillion },
    ],
    bidders: ["ann", "bo"].map(name => Bidder { name, eligibility: 4 * quintillion }),
    increment_percent: 50,
    activity_percent: 80,
  })

  both: List<Bid> = [add("north", 1), add("south", 1)]
  first = auction.play(Map.of_pairs([("ann", both), ("bo", both)]))
  expect first.accounts.all(account => account.eligibility == 5 * quintillion / 2)

  // Ann's price is halfway along north's range, and Bo's is one unit to either side of south's
  // half.
  (offset, leader) = each((-1, 1), (1, 0))
  var bids = RoundBids()
  bids["ann"] = [reduce("north", 1, 5 * quintillion / 2)]
  bids["bo"] = [reduce("south", 1, 5 * quintillion + offset)]
  expect auction.play(bids).orders[0].move.bidder == leader
  expect auction.outcome()?.winners.map(winner => Int(winner.payment))
    == [5 * quintillion + offset, 5 * quintillion / 2]
}

// A number that's small, or else of any size up to the largest Int.
fn any_size(edit rng: random.Rng) -> Positive {
  if rng.chance(0.5) { return rng.between(1, 3) }
  Int.max_value() >> rng.below(if rng.chance(0.3) { 3 } else { 63 })
}

// A number of blocks that's small, or the most that a region may have, or anything up to that.
fn any_blocks(edit rng: random.Rng) -> Positive {
  if rng.chance(0.5) { return max_supply }
  rng.between(1, if rng.chance(0.8) { 3 } else { max_supply })
}

fn random_rules(edit rng: random.Rng) -> Rules {
  Rules {
    regions: List.filled_by(rng.between(1, 3), at => Region {
      name: "region {at}",
      supply: if rng.chance(0.1) { any_size(edit rng) } else { any_blocks(edit rng) },
      points: any_size(edit rng),
      opening_price: any_size(edit rng),
      cap: if rng.chance(0.2) { any_size(edit rng) } else { none },
      price_step: if rng.chance(0.4) { any_size(edit rng) } else { 1 },
    }),
    bidders: List.filled_by(rng.between(2, 4), at => Bidder {
      name: "bidder {at}",
      eligibility: Int.max_value() / rng.between(2, 8),
      cap: if rng.chance(0.2) { any_size(edit rng) } else { none },
    }),
    increment_percent: any_size(edit rng),
    activity_percent: rng.between(1, 100),
  }
}

fn random_bid(edit rng: random.Rng, auction: Auction, held: [Count]) -> Bid {
  regions = auction.rules.regions
  from = rng.below(regions.size)
  to = regions[rng.below(regions.size)]
  price = rng.between(auction.ranges[from].start, auction.ranges[from].clock)

  // Few switches would be valid by chance, so some move just what the bidder holds.
  if held[from] > 0 and rng.chance(0.7) {
    return switch(regions[from].name, to.name, min(held[from], to.supply), price)
  }

  match rng.below(4) {
    0 => add(to.name, to.supply)
    1 => add(to.name, any_size(edit rng))
    2 => reduce(regions[from].name, any_size(edit rng), price)
    else => switch(regions[from].name, to.name, any_blocks(edit rng), price)
  }
}

// Keeps the random bids that the library doesn't refuse.
fn random_round(edit rng: random.Rng, auction: Auction) -> RoundBids {
  var bids = RoundBids.of(auction.rules.bidders, bidder => (bidder.name, []))
  for at, bidder in auction.rules.bidders {
    for _ in 0..rng.below(if auction.rounds_played == 0 { 8 } else { 20 }) {
      bids[bidder.name].push(random_bid(edit rng, auction, auction.book.accounts[at].held))
      var trial = copy auction
      _ = trial.play(bids) catch _ { _ = bids[bidder.name].pop() }
    }
  }

  bids
}

type Ending = rules_refused | prices_too_high | still_open | closed_at_once | closed_later

// Adds the size of each switch that was played to `switched`.
fn play_out(seed: Int, edit switched: List<Int>) -> Ending {
  var rng = random.new(seed)
  var rehearsal = Rehearsal.new(random_rules(edit rng), Plans()) catch _ { return :rules_refused }
  while rehearsal.auction.rounds_played < 8 and not rehearsal.auction.is_closed {
    played = rehearsal.play(random_round(edit rng, rehearsal.auction)) catch problem {
      expect problem == RoundError.prices_too_high
      return :prices_too_high
    }

    for order in played.report.orders {
      if order.move.from is not none and order.move.to is not none { switched.push(order.blocks) }
    }

    text = round_text(rehearsal.auction.rules, played)
    expect text.starts_with("Round {rehearsal.auction.rounds_played}\n")
  }

  auction = rehearsal.auction
  expect ending_text(rehearsal).starts_with(if auction.is_closed { "Closed" } else { "Waiting" })
  if not auction.is_closed { return :still_open }
  if auction.rounds_played == 1 { :closed_at_once } else { :closed_later }
}

test "an auction with huge numbers is played or refused, and never overflows" (seed: Int) {
  var switched = List<Int>()
  _ = play_out(seed, edit switched)
}

test "the huge auctions end in every way, and have switches as large as a region" {
  var switched = List<Int>()
  endings = List.filled_by(2000, seed => play_out(seed, edit switched))
  expect Ending.all.all(ending => endings.count(it => it == ending) >= 20)
  expect switched.count(blocks => blocks == max_supply) >= 10
}

// Its values add up to no more than the largest Int, and often to nearly that.
fn random_plan(edit rng: random.Rng, regions: [Region]) -> Plan {
  var values = Map<Text, List<Positive>>(), left = Int.max_value()
  for region in regions {
    var listed = List<Positive>()
    for _ in 0..rng.below(4) {
      value = min(any_size(edit rng), left)
      if value > 0 { listed.push(value) }
      left -= value
    }

    values[region.name] = listed.sorted().reversed()
  }

  Plan { values, budget: if rng.chance(0.5) { any_size(edit rng) } else { none } }
}

// Every bidder has a plan, and the first round may be written.
fn plan_out(seed: Int) -> Ending {
  var rng = random.new(seed)
  rules = random_rules(edit rng)
  var plans = Plans()
  for bidder in rules.bidders { plans[bidder.name] = random_plan(edit rng, rules.regions) }

  var rehearsal = Rehearsal.new(rules, plans) catch RulesError(_) { return :rules_refused }
  is_written = rng.chance(0.5)
  {
    if is_written {
      _ = rehearsal.play(random_round(edit rng, rehearsal.auction))
    }

    rehearsal.play_on_quietly()
  } catch problem {
    expect problem == RoundError.prices_too_high
    return :prices_too_high
  }

  outcome = rehearsal.auction.outcome() else return :still_open
  expect ending_text(rehearsal).contains("\n\nBidder ")
  if not is_written {
    expect (rehearsal.scores() else []).all(score => score.gain >= 0)
    expect outcome.winners.all(
      it => it.payment <= (plans[rules.bidders[it.bidder].name].budget else it.payment)
    )
  }

  if rehearsal.auction.rounds_played == 1 { :closed_at_once } else { :closed_later }
}

test "plans with huge numbers play to the close or are refused, and never overflow" (seed: Int) {
  expect plan_out(seed) != :still_open
}

test "the huge plans end in every way but one" {
  endings = List.filled_by(20_000, seed => plan_out(seed))
  expect Ending.all.filter(ending => endings.count(it => it == ending) < 20) == [:still_open]
  expect not endings.has(:still_open)
}
