// An auction in which plans bid for the bidders that hand in nothing.
pub module

part scores, wanted, specs/rehearsal, proofs/rehearsal

import ./auction { Auction, RoundBids, RoundError, RoundReport, cost, cost_of }
import ./bids { change_asked }
import ./book { held_in, holding_limit, is_cap_full, is_under, one_more_block, points_of }
import ./orders { PriceRange, current_prices, current_prices_of }
import ./planner { could_follow, is_safe_for, net_asked, plan_bids }
import ./plans { CheckedPlan, PlanError, Plans, are_plans_for, are_valid_plans, check_plans }
import ./rules { Count, Price, Region, Rules, RulesError }

pub type Rehearsal {
  pub readonly auction: Auction,
  pub readonly plans: List<CheckedPlan?>,     // For each bidder.
  pub readonly named: ProofOnly<List<Text>>,  // The names in all the written rounds so far.
}
  claim @plans.size == @auction.rules.bidders.size

  // A bidder that only ever bids by its plan never owes more than its budget, or more for a block
  // than its value.
  claim every at, bidder in @auction.rules.bidders {
    if not @named.has(bidder.name) and @plans[at] is some(plan) { is_covered(plan, at, @auction) }
  }

pub data PlayedRound {
  report: RoundReport,
  by_plan: Set<Size>,  // The bidders whose plans bid for them.
}

// Opens an auction. Any number of its bidders may have a plan.
pub fn Rehearsal.new(take rules: Rules, plans: Plans) -> Rehearsal fails RulesError | PlanError {
  claim succeeds == (rules.is_valid() and are_valid_plans(plans, rules))
  claim if succeeds {
    result.auction.rules == rules and are_plans_for(result.plans, plans, rules)
  }

  claim if succeeds { result.named.is_empty() }

  auction = Auction.new(rules)
  checked = check_plans(plans, auction.rules)
  Rehearsal { auction, plans: checked, named: proof_only([]) }
}

// Plays one round. A bidder that's left out of it bids by its plan, or is silent if it has none.
pub fn Rehearsal.play(edit self, written: RoundBids) -> PlayedRound fails RoundError {
  claim terminates
  claim if fails { identical(self, old self) }
  claim @plans == old @plans and @auction.rules == old @auction.rules
  claim if succeeds { @named == old @named + written.keys() }

  // The auction plays one round, with every written bid unchanged and no others but the plans'.
  claim Auction.play.calls.size == 1
  claim before Auction.play(auction, bids) {
    identical(auction, old @auction) and (old self).keeps_written(written, bids)
  }

  // That's the round that's kept and reported, or else its refusal is passed on.
  claim every Auction.play(auction, _) returned report {
    succeeds and identical(@auction, auction) and identical(result.report, report)
  }

  claim every Auction.play(_, _) failed problem { fails problem }
  claim if succeeds {
    (old self).marks_planned(written, result.by_plan, @plans.size)
  }

  // A plan's bids are never invalid, so only the written ones or the prices can get a round
  // refused.
  claim if not old @auction.is_closed and (old @auction).is_valid_round(written) {
    succeeds or (fails RoundError.prices_too_high and not (old @auction).next_prices_fit())
  }

  (bids, by_plan) = @add_planned_bids(written)
  spec before = @auction
  report = @auction.play(bids)
  @named = proof_only(@named + written.keys())
  prove every at, bidder in before.rules.bidders {
    if not written.has(bidder.name) and @plans[at] is some(plan) and is_covered(plan, at, before) {
      is_covered(plan, at, @auction)
    }
  } by {
    if @plans[at] is some(plan) {
      stays_covered(plan, at, bids, before, @auction, report.prices)
    }
  }

  PlayedRound { report, by_plan }
}

// All of a round's bids, and the bidders whose plans made theirs.
fn Rehearsal.add_planned_bids(self, written: RoundBids) -> (RoundBids, Set<Size>) {
  claim terminates
  claim if @auction.is_valid_round(written) { @auction.is_valid_round(result.0) }
  claim every at in 0..@plans.size { @bids_safely(at, written, result.0) }
  claim @keeps_written(written, result.0) and @marks_planned(written, result.1, @plans.size)

  var bids = written, by_plan = Set<Size>()
  for at, bidder in @auction.rules.bidders {
    invariant every done in 0..at { @bids_safely(done, written, bids) }
    invariant if @auction.is_valid_round(written) { @auction.is_valid_round(bids) }
    invariant @keeps_written(written, bids) and @marks_planned(written, by_plan, at)

    if @plans[at] is some(plan) and not written.has(bidder.name) {
      account = @auction.book.accounts[at]
      bids[bidder.name] = plan_bids(plan, account, @auction.rules, @auction.ranges)
      by_plan.add(at)
    }
  }

  (bids, by_plan)
}

// Plays on to the close if no bids need to be written, and passes on each round as it's played.
pub fn Rehearsal.play_on<E>(edit self, on_round: fn(PlayedRound) fails E) fails E | RoundError {
  claim @named == old @named and @plans == old @plans
  claim if (old self).needs_written_bids() { identical(self, old self) }
  claim if succeeds and not (old self).needs_written_bids() { @auction.is_closed }

  // Eligibility never grows, so no later round can need written bids if this one doesn't.
  if @needs_written_bids() { return }

  while not @auction.is_closed {
    // Every round but the first either closes the auction or raises a price, which can't go on.
    decreases (
      if @auction.is_closed { 0 } else { 1 },
      distance_to_overflow(@auction.ranges),
      fixed_count(@auction.ranges),
    )

    on_round(@play(RoundBids()))
  }
}

// The same, for a caller that only wants the outcome. The claim that play ends is made here, since
// `on_round` may wait for ever.
pub fn Rehearsal.play_on_quietly(edit self) fails RoundError {
  claim terminates
  claim succeeds or (fails RoundError.prices_too_high and not @auction.next_prices_fit())
  claim if succeeds and every plan in old @plans { plan is not none } { @auction.is_closed }

  @play_on(_ => {})
}

// Whether any bidder has some eligibility left, but no plan.
pub fn Rehearsal.needs_written_bids(self) -> Bool {
  claim result
    == any at, account in @auction.book.accounts { account.eligibility > 0 and @plans[at] is none }

  for at, account in @auction.book.accounts {
    if account.eligibility > 0 and @plans[at] is none { return true }
  }

  false
}
