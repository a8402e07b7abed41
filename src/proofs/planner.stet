// Why a plan's bids, which are made one region at a time, are right all together.
part of planner

// Whether a bidder may hold this many blocks in each region.
spec fn may_hold(counts: [Count], account: Account, regions: [Region]) -> Bool {
  counts.size == regions.size
    and (every at, region in regions {
      counts[at] <= region.supply and is_under(counts[at], region.cap)
    })
    and is_under(counts.sum(), account.cap)
    and points_of(counts, regions) <= account.eligibility
}

// It's an addition in this region, or a reduction there within the range.
spec fn is_bid_in(bid: Bid, name: Str, range: PriceRange) -> Bool {
  match bid {
    :add(it) => it.region == name
    :reduce(it) => it.region == name and range.start <= it.price <= range.clock
    :switch(_) => false
  }
}

spec fn is_offered(bid: Bid, regions: [Region], ranges: [PriceRange]) -> Bool {
  any at, region in regions { at < ranges.size and is_bid_in(bid, region.name, ranges[at]) }
}

spec fn added(bids: [Bid], name: Str) -> Int {
  bids.sum(bid => if bid is :add(it) and it.region == name { it.blocks } else { 0 })
}

spec fn reduced(bids: [Bid], name: Str) -> Int {
  bids.sum(bid => if bid is :reduce(it) and it.region == name { it.blocks } else { 0 })
}

spec fn leads_to(bids: [Bid], name: Str, held: Int, chosen: Int) -> Bool {
  added(bids, name) == max(chosen - held, 0) and reduced(bids, name) == max(held - chosen, 0)
}

// One region's bids count for nothing in another.
proof fn regions_stay_apart(
  earlier: [Bid],
  own: [Bid],
  at: Int,
  regions: [Region],
  ranges: [PriceRange],
) {
  require regions.all_distinct(region => region.name),
    0 <= at < regions.size,
    ranges.size == regions.size
  require every bid in earlier { is_offered(bid, regions[..at], ranges) }
  require every bid in own { is_bid_in(bid, regions[at].name, ranges[at]) }
  claim every bid in earlier + own { is_offered(bid, regions[..at + 1], ranges) }
  claim every other, region in regions[..at + 1] {
    part = if other == at { own } else { earlier }
    added(earlier + own, region.name) == added(part, region.name)
      and reduced(earlier + own, region.name) == reduced(part, region.name)
      and every price: Int {
        net_asked(earlier + own, region.name, price) == net_asked(part, region.name, price)
      }
  }
}

proof fn choices_are_valid(
  bids: [Bid],
  bidder: Int,
  chosen: [Count],
  account: Account,
  regions: [Region],
  ranges: [PriceRange],
) {
  require account.held.size == regions.size, ranges.size == regions.size
  require may_hold(chosen, account, regions), is_within_limits(account, regions)
  require every bid in bids { is_offered(bid, regions, ranges) }
  require every at, region in regions { leads_to(bids, region.name, account.held[at], chosen[at]) }
  claim are_valid(bids.map(bid => request_in_bid(bid, bidder)), account, regions, ranges)

  requests = bids.map(bid => request_in_bid(bid, bidder))
  prove every region in regions {
    asked_into(requests, region.name) == added(bids, region.name)
      and asked_out_of(requests, region.name) == reduced(bids, region.name)
  }

  prove wanted_after(requests, account.held, regions) == chosen
}

// No region's risk has fallen, and the total hasn't been raised past the budget.
spec fn Risk.has_grown_from(self, earlier: Risk, plan: CheckedPlan) -> Bool {
  @by_region.size == earlier.by_region.size
    and (every at, amount in @by_region { amount >= earlier.by_region[at] })
    and if is_under(earlier.total, plan.budget) { is_under(@total, plan.budget) }
}

// At their clock prices, the chosen blocks are within their values and their regions' risks.
spec fn is_affordable(
  plan: CheckedPlan,
  chosen: [Count],
  ranges: [PriceRange],
  risk: Risk,
) -> Bool {
  chosen.size == ranges.size == risk.by_region.size and every at, range in ranges {
    chosen[at] * range.clock <= risk.by_region[at] and plan.is_worth(at, chosen[at], range.clock)
  }
}

spec fn given_up_below(reductions: [Reduction], price: Int) -> Int {
  reductions.sum(it => if it.price < price { it.blocks } else { 0 })
}

// Ending the round with these blocks at this price is within the region's risk. It's within their
// values too, unless written bids had already gone past those.
spec fn is_bearable(
  plan: CheckedPlan,
  at: Int,
  range: PriceRange,
  held: Int,
  blocks: Int,
  price: Int,
  risk: Int,
) -> Bool {
  blocks * price <= risk
    and if plan.is_worth(at, held, range.start) { plan.is_worth(at, blocks, price) }
}

// Whichever price a region ends the round at, the most that these bids leave there is bearable.
spec fn stays_within(
  plan: CheckedPlan,
  bids: [Bid],
  at: Int,
  name: Text,
  range: PriceRange,
  held: Int,
  risk: Int,
) -> Bool {
  every price in range.start..=range.clock {
    is_bearable(plan, at, range, held, held + net_asked(bids, name, price), price, risk)
  }
}

proof fn risk_bounds_debt(
  plan: CheckedPlan,
  bids: [Bid],
  held: [Count],
  regions: [Region],
  ranges: [PriceRange],
  risk: Risk,
) {
  require held.size == regions.size == ranges.size == risk.by_region.size
  require if is_under(cost_of(held, current_prices_of(ranges)), plan.budget) {
    is_under(risk.total, plan.budget)
  }

  require every at, region in regions {
    stays_within(plan, bids, at, region.name, ranges[at], held[at], risk.by_region[at])
  }

  claim is_safe_for(plan, bids, held, regions, ranges)

  prove every later: List<Count> {
    every prices: List<Price> {
      if plan.covers(held, current_prices_of(ranges))
          and could_follow(bids, held, later, prices, regions, ranges) {
        plan.covers(later, prices)
      }
    }
  } by {
    debt_is_bounded(later, prices, risk.by_region)
  }
}

proof fn debt_is_bounded(held: [Count], prices: [Price], risks: [Count]) {
  require held.size == prices.size == risks.size,
    every at, blocks in held { blocks * prices[at] <= risks[at] }
  claim cost_of(held, prices) <= risks.sum()
}
