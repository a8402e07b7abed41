// The terms in which claims say who bids by a plan, what a plan covers, and which unsold blocks it
// wants. None of this runs.
part of rehearsal

// Whether a plan covers what a bidder holds at the current prices, which it pays at the close.
pub spec fn is_covered(plan: CheckedPlan, bidder: Int, auction: Auction) -> Bool {
  account = auction.book.accounts.get(bidder) else return false
  plan.covers(account.held, current_prices_of(auction.ranges))
}

// Whether a bidder's plan bids for it in this round.
spec fn Rehearsal.is_left_to_plan(self, bidder: Int, written: RoundBids) -> Bool {
  terms = @auction.rules.bidders.get(bidder) else return false
  @plans[bidder] is not none and not written.has(terms.name)
}

// Whether each name has just the list that was written under it, or no list if none was, unless
// it's that of a bidder that's left to its plan.
spec fn Rehearsal.keeps_written(self, written: RoundBids, bids: RoundBids) -> Bool {
  every name: Text {
    bids.get(name) == written.get(name) or any at, bidder in @auction.rules.bidders {
      bidder.name == name and @is_left_to_plan(at, written)
    }
  }
}

// Whether just those of the first `count` bidders that are left to their plans are marked.
spec fn Rehearsal.marks_planned(self, written: RoundBids, by_plan: Set<Size>, count: Int) -> Bool {
  every at: Size {
    by_plan.has(at) == (at < count and @is_left_to_plan(at, written))
  }
}

// Whether a region has an unsold block that's worth its price to a bidder with a plan, and with
// which all its blocks would fit its caps, its opening eligibility and its budget.
pub spec fn Rehearsal.wants_unsold(self, bidder: Int, at: Int) -> Bool {
  opaque
  terms = @auction.rules.bidders.get(bidder) else return false
  plan = @plans[bidder] else return false
  region = @auction.rules.regions.get(at) else return false
  held = @auction.book.accounts[bidder].held
  more = held.with_item_at(at, held[at] + 1)
  prices = current_prices_of(@auction.ranges)
  held_in(@auction.book.accounts, at) < region.supply
    and next_value(plan, at, held[at]) >= prices[at]
    and is_under(more[at], region.cap)
    and is_under(more.sum(), terms.cap)
    and points_of(more, @auction.rules.regions) <= terms.eligibility
    and is_under(cost_of(more, prices), plan.budget)
}

spec fn next_value(plan: CheckedPlan, region: Int, held: Int) -> Int {
  listed = plan.values.get(region) else return 0
  listed.get(held) else 0
}

spec fn Rehearsal.has_figures_of(self, row: WantedBlock) -> Bool {
  account = @auction.book.accounts.get(row.bidder) else return false
  plan = @plans[row.bidder] else return false
  row.price == @auction.ranges.get(row.region)?.start
    and row.value == next_value(plan, row.region, account.held.get(row.region) else 0)
}

spec fn places_in(rows: [WantedBlock]) -> [(Int, Int)] { rows.map(row => (row.bidder, row.region)) }

// Each of the first `count` bidders, paired with each region where it wants an unsold block.
spec fn Rehearsal.wanted_places(self, count: Int) -> [(Int, Int)] {
  range_list(0, count).flat_map(bidder => @places_wanted_by(bidder, @auction.ranges.size))
}

spec fn Rehearsal.places_wanted_by(self, bidder: Int, region_count: Int) -> [(Int, Int)] {
  range_list(0, region_count).filter(at => @wants_unsold(bidder, at)).map(at => (bidder, at))
}
