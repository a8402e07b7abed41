// Works out what a plan bids in one round.
part proofs/planner

import ./auction { cost_of }
import ./bids {
  Addition, Bid, Reduction, are_valid, asked_into, asked_out_of, request_in_bid, wanted_after,
}
import ./book {
  Account, holding_limit, is_cap_full, is_under, is_within_limits, one_more_block, points_of,
}
import ./orders { PriceRange, current_prices_of }
import ./plans { CheckedPlan }
import ./rules { Count, Positive, Price, Region, Rules, clock_price }

// A plan's bids for the next round, region by region.
internal fn plan_bids(
  plan: CheckedPlan,
  account: Account,
  rules: Rules,
  ranges: [PriceRange],
) -> List<Bid> {
  proved require ranges.size == rules.regions.size and account.held.size == ranges.size
  proved require rules.has_distinct_names() and is_within_limits(account, rules.regions)
  claim terminates
  claim every bidder: Size {
    are_valid(result.map(bid => request_in_bid(bid, bidder)), account, rules.regions, ranges)
  }

  claim is_safe_for(plan, result, account.held, rules.regions, ranges)

  var risk = Risk.new(account.held, ranges), bids = List<Bid>()
  chosen = choose_blocks(plan, account, rules, ranges, edit risk)
  spec chosen_risk = risk
  for at, region in rules.regions {
    // In the regions that are done, the risk covers whatever the bids could leave it owing.
    invariant risk.has_grown_from(chosen_risk, plan)
    invariant every done in 0..at {
      stays_within(
        plan,
        bids,
        done,
        rules.regions[done].name,
        ranges[done],
        account.held[done],
        risk.by_region[done],
      )
    }

    // The bids so far are all in the regions that are done.
    invariant every bid in bids { is_offered(bid, rules.regions[..at], ranges) }

    // In each of those, they lead from what's held to what was chosen.
    invariant every done in 0..at {
      leads_to(bids, rules.regions[done].name, account.held[done], chosen[done])
    }

    market = Market { at, name: region.name, range: ranges[at] }
    own = market.bids(plan, account.held[at], chosen[at], edit risk)
    proof regions_stay_apart(bids, own, at, rules.regions, ranges)
    bids.append(own)
  }

  proof risk_bounds_debt(plan, bids, account.held, rules.regions, ranges, risk)
  prove every bidder: Size {
    are_valid(bids.map(bid => request_in_bid(bid, bidder)), account, rules.regions, ranges)
  } by {
    choices_are_valid(bids, bidder, chosen, account, rules.regions, ranges)
  }

  bids
}

// Whether a plan that covers what its bidder holds still does so after any round with these bids:
// whatever the prices come to, and however few of the reductions at those prices are accepted.
internal spec fn is_safe_for(
  plan: CheckedPlan,
  bids: [Bid],
  held: [Count],
  regions: [Region],
  ranges: [PriceRange],
) -> Bool {
  opaque
  if plan.covers(held, current_prices_of(ranges)) {
    every later: List<Count> {
      every prices: List<Price> {
        if could_follow(bids, held, later, prices, regions, ranges) { plan.covers(later, prices) }
      }
    }
  }
}

internal spec fn could_follow(
  bids: [Bid],
  held: [Count],
  later: [Count],
  prices: [Price],
  regions: [Region],
  ranges: [PriceRange],
) -> Bool {
  held.size == later.size == prices.size == ranges.size == regions.size
    and every at, region in regions {
      ranges[at].start <= prices[at] <= ranges[at].clock
        and later[at] <= held[at] + net_asked(bids, region.name, prices[at])
    }
}

// The blocks that bids add in a region, less those that they give up below this price.
internal spec fn net_asked(bids: [Bid], name: Text, price: Int) -> Int {
  bids.sum(bid => request_in_bid(bid, 0).change_at(name, price))
}

// The most that a bidder could owe after this round. Nothing lowers it, since a reduction may be
// held back. It fits in an Int because the auction keeps all blocks at their clock prices in one.
type Risk { by_region: List<Count>, total: Count }
  claim @total == @by_region.sum()

fn Risk.new(held: [Count], ranges: [PriceRange]) -> Risk {
  claim result.by_region.size == held.size
  claim every at, blocks in held { result.by_region[at] == blocks * ranges[at].start }

  by_region: List<Count> = List.filled_by(held.size, at => held[at] * ranges[at].start)
  Risk { by_region, total: by_region.sum() }
}

// What the total would be with one region's risk raised to `amount`.
fn Risk.total_with(self, region: Size, amount: Count) -> Count {
  @total + max(amount - @by_region[region], 0)
}

fn Risk.raise(edit self, region: Size, amount: Count) {
  @total = @total_with(region, amount)
  @by_region[region] = max(@by_region[region], amount)
}

// A block that a plan might choose. Its surplus is its value less its clock price.
data Candidate { region: Size, surplus: Int, points: Positive }

// The higher surplus per point comes first, and then the earlier region.
fn Candidate.is_before(self, other: Candidate) -> Bool {
  own = i128(@surplus) * other.points
  others = i128(other.surplus) * @points
  own > others or (own == others and @region < other.region)
}

// How many blocks a plan wants in each region at the clock prices.
//
// A region's blocks come up first block first, and once one doesn't fit, no later one there can. So
// the heap only holds each region's next block, and the whole list is never built.
fn choose_blocks(
  plan: CheckedPlan,
  account: Account,
  rules: Rules,
  ranges: [PriceRange],
  edit risk: Risk,
) -> List<Count> {
  proved require ranges.size == rules.regions.size and risk.by_region.size == ranges.size
  claim terminates
  claim may_hold(result, account, rules.regions)
  claim risk.has_grown_from(old risk, plan) and is_affordable(plan, result, ranges, risk)

  var chosen: List<Count> = List.filled(ranges.size, 0), blocks: Count = 0, points: Count = 0
  var next_round_cost: i128 = 0
  var candidates = Heap.of(
    List.filled_by(ranges.size, at => Candidate {
      region: at,
      surplus: plan.value(at, 1) - ranges[at].clock,
      points: rules.regions[at].points,
    }),
    (a, b) => a.is_before(b),
  )

  fewest_points = rules.regions.map(region => region.points).min() else return chosen
  while candidates.pop((a, b) => a.is_before(b)) is some(candidate) {
    decreases (account.eligibility - points, candidates.size)
    invariant blocks == chosen.sum() and points == points_of(chosen, rules.regions)

    // The choices so far could be held, and the risk covers them.
    invariant may_hold(chosen, account, rules.regions) and is_affordable(plan, chosen, ranges, risk)

    // Once no block could fit, going through the rest would only take time.
    if is_cap_full(account.cap, blocks) { break }
    if account.eligibility - points < fewest_points { break }

    at = candidate.region
    region = rules.regions[at]
    clock = ranges[at].clock
    nth = chosen[at] + 1
    is_chosen = plan.value(at, nth) >= clock
      and nth <= holding_limit(region)
      and region.points <= account.eligibility - points
      and plan.can_afford(risk.total_with(at, nth * clock))
      and plan.can_afford(next_round_cost + clock)
    if not is_chosen { continue }

    proof one_more_block(chosen, at, rules.regions)
    chosen[at] = nth
    blocks += 1
    points += region.points
    risk.raise(at, nth * clock)
    next_round_cost += clock_price(clock, rules.increment_percent, region.price_step)
    next = Candidate { ..candidate, surplus: plan.value(at, nth + 1) - clock }
    candidates.push(next, (a, b) => a.is_before(b))
  }

  chosen
}

// One region, as it's offered in this round.
data Market { at: Size, name: Str, range: PriceRange }

// The bids that lead from the blocks that are held to those that were chosen.
fn Market.bids(self, plan: CheckedPlan, held: Count, chosen: Count, edit risk: Risk) -> List<Bid> {
  proved require @at < risk.by_region.size and plan.is_worth(@at, chosen, @range.clock)
  proved require max(held * @range.start, chosen * @range.clock) <= risk.by_region[@at]
  claim risk.has_grown_from(old risk, plan)
  claim stays_within(plan, result, @at, @name, @range, held, risk.by_region[@at])
  claim every bid in result { is_bid_in(bid, @name, @range) }
  claim leads_to(result, @name, held, chosen)

  if chosen > held {
    return [:add(Addition { region: @name, blocks: chosen - held })]
  }

  var reductions = List<Reduction>()
  for kept in reverse chosen..held {
    invariant every it in reductions {
      it.region == @name and @range.start <= it.price <= @range.clock
    }

    invariant reductions.sum(it => it.blocks) == held - kept
    invariant risk.has_grown_from(old risk, plan)

    // At any price, either every block so far has gone, or those that may stay are provided for.
    invariant every price in @range.start..=@range.clock {
      most = held - given_up_below(reductions, price)
      most == kept or is_bearable(plan, @at, @range, held, most, price, risk.by_region[@at])
    }

    nth = kept + 1
    price = @exit_price(plan, nth, risk)
    risk.raise(@at, nth * price)

    // An earlier block's price is never lower, so equal prices come together.
    if edit reductions.last() is some(last) and last.price == price {
      last.blocks += 1
    } else {
      reductions.push(Reduction { region: @name, blocks: 1, price })
    }
  }

  reductions.map(reduction => :reduce(reduction))
}

// The price at which to give up the nth block. If that's held back, the bidder may owe this price
// for each of n blocks.
fn Market.exit_price(self, plan: CheckedPlan, nth: Positive, risk: Risk) -> Price {
  proved require @at < risk.by_region.size
  claim @range.start <= result <= @range.clock
  claim result == @range.start
    or (plan.is_worth(@at, nth, result)
      and is_under(risk.total + max(nth * result - risk.by_region[@at], 0), plan.budget))

  var price: Int = min(@range.clock, plan.value(@at, nth))
  if plan.budget is some(budget) {
    if risk.total > budget { return @range.start }
    price = min(price, (budget - risk.total + risk.by_region[@at]) / nth)
  }

  max(price, @range.start)
}
