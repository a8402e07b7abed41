// An auction in which plans bid for the bidders that hand in nothing.
pub module

part proofs/rehearsal

import ./auction { Auction, RoundBids, RoundError, RoundReport, cost, value_of }
import ./bids { change_asked }
import ./book { held_in, holding_limit, is_cap_full, is_under, points_of }
import ./orders { PriceRange }
import ./planner { could_follow, is_safe_for, net_asked, plan_bids }
import ./plans { CheckedPlan, PlanError, Plans, are_plans_for, are_valid_plans, check_plans }
import ./rules { Count, Price, Region, Rules, RulesError }

pub type Rehearsal {
  pub readonly auction: Auction,
  pub readonly plans: List<CheckedPlan?>,     // For each bidder.
  pub readonly named: ProofOnly<List<Text>>,  // The names in all the written rounds so far.
}
  claim @plans.size == @auction.rules.bidders.size

  // A bidder that only ever bids by its plan never owes more than its budget, or more for a block
  // than its value.
  claim every at, bidder in @auction.rules.bidders {
    if not @named.has(bidder.name) and @plans[at] is some(plan) { is_covered(plan, at, @auction) }
  }

// Whether a plan covers what a bidder holds at the current prices, which it pays at the close.
pub spec fn is_covered(plan: CheckedPlan, bidder: Int, auction: Auction) -> Bool {
  account = auction.book.accounts.get(bidder) else return false
  plan.covers(account.held, auction.ranges.map(range => range.start))
}

pub data PlayedRound {
  report: RoundReport,
  by_plan: Set<Size>,  // The bidders whose plans bid for them.
}

// Opens an auction. Any number of its bidders may have a plan.
pub fn Rehearsal.new(take rules: Rules, plans: Plans) -> Rehearsal fails RulesError | PlanError {
  claim succeeds == (rules.is_valid() and are_valid_plans(plans, rules))
  claim if succeeds {
    result.auction.rules == rules and are_plans_for(result.plans, plans, rules)
  }

  claim if succeeds { result.named.is_empty() }

  auction = Auction.new(rules)
  checked = check_plans(plans, auction.rules)
  Rehearsal { auction, plans: checked, named: proof_only([]) }
}

// Plays one round. A bidder that's left out of it bids by its plan, or is silent if it has none.
pub fn Rehearsal.play(edit self, written: RoundBids) -> PlayedRound fails RoundError {
  claim terminates
  claim if fails { identical(self, old self) }
  claim @plans == old @plans and @auction.rules == old @auction.rules
  claim if succeeds { @named == old @named + written.keys() }

  // The auction plays one round, with every written bid unchanged and no others but the plans'.
  claim Auction.play.calls.size == 1
  claim before Auction.play(auction, bids) {
    identical(auction, old @auction) and (old self).keeps_written(written, bids)
  }

  // That's the round that's kept and reported, or else its refusal is passed on.
  claim every Auction.play(auction, _) returned report {
    succeeds and identical(@auction, auction) and identical(result.report, report)
  }

  claim every Auction.play(_, _) failed problem { fails problem }
  claim if succeeds {
    (old self).marks_planned(written, result.by_plan, @plans.size)
  }

  // A plan's bids are never invalid, so only the written ones or the prices can get a round
  // refused.
  claim if not old @auction.is_closed and (old @auction).is_valid_round(written) {
    succeeds or (fails RoundError.prices_too_high and not (old @auction).has_room_to_rise())
  }

  (bids, by_plan) = @add_planned_bids(written)
  spec before = @auction
  report = @auction.play(bids)
  @named = proof_only(@named + written.keys())
  prove every at, bidder in before.rules.bidders {
    if not written.has(bidder.name) and @plans[at] is some(plan) and is_covered(plan, at, before) {
      is_covered(plan, at, @auction)
    }
  } by {
    if @plans[at] is some(plan) {
      stays_covered(plan, at, bids, before, @auction, report.prices)
    }
  }

  PlayedRound { report, by_plan }
}

// Whether a bidder's plan bids for it in this round.
spec fn Rehearsal.is_left_to_plan(self, bidder: Int, written: RoundBids) -> Bool {
  terms = @auction.rules.bidders.get(bidder) else return false
  @plans[bidder] is not none and not written.has(terms.name)
}

// Whether each name has just the list that was written under it, or no list if none was, unless
// it's that of a bidder that's left to its plan.
spec fn Rehearsal.keeps_written(self, written: RoundBids, bids: RoundBids) -> Bool {
  every name: Text {
    bids.get(name) == written.get(name) or any at, bidder in @auction.rules.bidders {
      bidder.name == name and @is_left_to_plan(at, written)
    }
  }
}

// Whether just those of the first `count` bidders that are left to their plans are marked.
spec fn Rehearsal.marks_planned(self, written: RoundBids, by_plan: Set<Size>, count: Int) -> Bool {
  every at: Size {
    by_plan.has(at) == (at < count and @is_left_to_plan(at, written))
  }
}

// All of a round's bids, and the bidders whose plans made theirs.
fn Rehearsal.add_planned_bids(self, written: RoundBids) -> (RoundBids, Set<Size>) {
  claim terminates
  claim if @auction.is_valid_round(written) { @auction.is_valid_round(result.0) }
  claim every at in 0..@plans.size { @bids_safely(at, written, result.0) }
  claim @keeps_written(written, result.0) and @marks_planned(written, result.1, @plans.size)

  var bids = written, by_plan = Set<Size>()
  for at, bidder in @auction.rules.bidders {
    invariant every done in 0..at { @bids_safely(done, written, bids) }
    invariant if @auction.is_valid_round(written) { @auction.is_valid_round(bids) }
    invariant @keeps_written(written, bids) and @marks_planned(written, by_plan, at)

    if @plans[at] is some(plan) and not written.has(bidder.name) {
      account = @auction.book.accounts[at]
      bids[bidder.name] = plan_bids(plan, account, @auction.rules, @auction.ranges)
      by_plan.add(at)
    }
  }

  (bids, by_plan)
}

// Plays on to the close if no bids need to be written, and passes on each round as it's played.
pub fn Rehearsal.play_on<E>(edit self, on_round: fn(PlayedRound) fails E) fails E | RoundError {
  claim @named == old @named and @plans == old @plans
  claim if (old self).needs_written_bids() { identical(self, old self) }
  claim if succeeds and not (old self).needs_written_bids() { @auction.is_closed }

  // Eligibility never grows, so no later round can need written bids if this one doesn't.
  if @needs_written_bids() { return }

  while not @auction.is_closed {
    // Every round but the first either closes the auction or raises a price, which can't go on.
    decreases (
      if @auction.is_closed { 0 } else { 1 },
      room_to_rise(@auction.ranges),
      fixed_count(@auction.ranges),
    )

    on_round(@play(RoundBids()))
  }
}

// The same, for a caller that only wants the outcome. The claim that play ends is made here, since
// `on_round` may wait for ever.
pub fn Rehearsal.play_on_quietly(edit self) fails RoundError {
  claim terminates
  claim succeeds or (fails RoundError.prices_too_high and not @auction.has_room_to_rise())
  claim if succeeds and every plan in old @plans { plan is not none } { @auction.is_closed }

  @play_on(_ => {})
}

// Whether any bidder has some eligibility left, but no plan.
pub fn Rehearsal.needs_written_bids(self) -> Bool {
  claim result
    == any at, account in @auction.book.accounts { account.eligibility > 0 and @plans[at] is none }

  for at, account in @auction.book.accounts {
    if account.eligibility > 0 and @plans[at] is none { return true }
  }

  false
}

// How a bidder with a plan has done. Its gain is the worth of its blocks less its payment.
pub data Score { bidder: Size, worth: Count, gain: Int }

// A score for each bidder that has a plan, or none while the auction is open.
pub fn Rehearsal.scores(self) -> List<Score>? {
  outcome = try @auction.outcome()
  payments = Map<Size, Count>.of(outcome.winners, winner => (winner.bidder, winner.payment))
  var scores = List<Score>()
  for bidder, account in @auction.book.accounts {
    plan = @plans[bidder] else continue
    worth = plan.worth(account.held)
    scores.push(Score { bidder, worth, gain: worth - (payments.get(bidder) else 0) })
  }

  scores
}

// A block that went unsold, though a bidder's plan wanted it. The value is that of one more block
// than the bidder won there, and the price is the final one.
pub data WantedBlock { bidder: Size, region: Size, value: Count, price: Price }

// The unsold blocks that each bidder with a plan could have added to all that it won, or none while
// the auction is open. Each is judged alone.
pub fn Rehearsal.wanted_but_unsold(self) -> List<WantedBlock>? {
  claim (result is not none) == @auction.is_closed

  // It has a row for just the bidders and regions that meet the rule, in the order of the rules.
  claim if result is some(rows) { places_in(rows) == @wanted_places(@plans.size) }
  claim if result is some(rows) {
    every row in rows { @has_figures_of(row) }
  }

  outcome = try @auction.outcome()
  var rows = List<WantedBlock>()
  for bidder, account in @auction.book.accounts {
    invariant places_in(rows) == @wanted_places(bidder)
    invariant every row in rows { @has_figures_of(row) }

    payment = cost(account.held, outcome.prices)
    for region in 0..outcome.prices.size {
      invariant places_in(rows) == @wanted_places(bidder) + @places_wanted_by(bidder, region)
      invariant every row in rows { @has_figures_of(row) }

      if @wanted_block(bidder, region, payment) is some(row) { rows.push(row) }
    }
  }

  rows
}

fn Rehearsal.wanted_block(self, bidder: Size, at: Size, payment: Count) -> WantedBlock? {
  proved require bidder < @plans.size and at < @auction.ranges.size
  proved require payment
    == value_of(@auction.book.accounts[bidder].held, @auction.ranges.map(range => range.start))
  claim (result is not none) == @wants_unsold(bidder, at)
  claim if result is some(row) {
    row.bidder == bidder and row.region == at and @has_figures_of(row)
  }

  plan = try @plans[bidder]
  account = @auction.book.accounts[bidder]
  region = @auction.rules.regions[at]
  price = @auction.ranges[at].start
  nth = account.held[at] + 1
  value = plan.value(at, nth)
  proof one_more_adds_up(
    account.held,
    at,
    @auction.rules.regions,
    @auction.ranges.map(range => range.start),
  )
  is_wanted = @auction.book.demand[at] < region.supply
    and value >= price
    and nth <= holding_limit(region)
    and not is_cap_full(account.cap, account.blocks)
    and region.points <= @auction.rules.bidders[bidder].eligibility - account.activity
    and plan.can_afford(i128(payment) + price)
  if is_wanted { WantedBlock { bidder, region: at, value, price } } else { none }
}

// Whether a region has an unsold block that's worth its price to a bidder with a plan, and with
// which all its blocks would fit its caps, its opening eligibility and its budget.
pub spec fn Rehearsal.wants_unsold(self, bidder: Int, at: Int) -> Bool {
  opaque
  terms = @auction.rules.bidders.get(bidder) else return false
  plan = @plans[bidder] else return false
  region = @auction.rules.regions.get(at) else return false
  held = @auction.book.accounts[bidder].held
  more = held.with_item_at(at, held[at] + 1)
  prices = @auction.ranges.map(range => range.start)
  held_in(@auction.book.accounts, at) < region.supply
    and next_value(plan, at, held[at]) >= prices[at]
    and is_under(more[at], region.cap)
    and is_under(more.sum(), terms.cap)
    and points_of(more, @auction.rules.regions) <= terms.eligibility
    and is_under(value_of(more, prices), plan.budget)
}

spec fn next_value(plan: CheckedPlan, region: Int, held: Int) -> Int {
  listed = plan.values.get(region) else return 0
  listed.get(held) else 0
}

spec fn Rehearsal.has_figures_of(self, row: WantedBlock) -> Bool {
  account = @auction.book.accounts.get(row.bidder) else return false
  plan = @plans[row.bidder] else return false
  row.price == @auction.ranges.get(row.region)?.start
    and row.value == next_value(plan, row.region, account.held.get(row.region) else 0)
}

spec fn places_in(rows: [WantedBlock]) -> [(Int, Int)] { rows.map(row => (row.bidder, row.region)) }

// Each of the first `count` bidders, paired with each region where it wants an unsold block.
spec fn Rehearsal.wanted_places(self, count: Int) -> [(Int, Int)] {
  range_list(0, count).flat_map(bidder => @places_wanted_by(bidder, @auction.ranges.size))
}

spec fn Rehearsal.places_wanted_by(self, bidder: Int, region_count: Int) -> [(Int, Int)] {
  range_list(0, region_count).filter(at => @wants_unsold(bidder, at)).map(at => (bidder, at))
}
