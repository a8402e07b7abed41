// Finds the blocks that are wanted but unsold at the close.
part of rehearsal

// A block that went unsold, though a bidder's plan wanted it. The value is that of one more block
// than the bidder won there, and the price is the final one.
pub data WantedBlock { bidder: Size, region: Size, value: Count, price: Price }

// The unsold blocks that each bidder with a plan could have added to all that it won, or none while
// the auction is open. Each is judged alone.
pub fn Rehearsal.wanted_but_unsold(self) -> List<WantedBlock>? {
  claim (result is not none) == @auction.is_closed

  // It has a row for just the bidders and regions that meet the rule, in the order of the rules.
  claim if result is some(rows) { places_in(rows) == @wanted_places(@plans.size) }
  claim if result is some(rows) {
    every row in rows { @has_figures_of(row) }
  }

  if not @auction.is_closed { return none }

  prices = current_prices(@auction.ranges)
  var rows = List<WantedBlock>()
  for bidder, account in @auction.book.accounts {
    invariant places_in(rows) == @wanted_places(bidder)
    invariant every row in rows { @has_figures_of(row) }

    if @plans[bidder] is none { continue }
    payment = cost(account.held, prices)
    for region in 0..prices.size {
      invariant places_in(rows) == @wanted_places(bidder) + @places_wanted_by(bidder, region)
      invariant every row in rows { @has_figures_of(row) }

      if @wanted_block(bidder, region, payment) is some(row) { rows.push(row) }
    }
  }

  rows
}

fn Rehearsal.wanted_block(self, bidder: Size, at: Size, payment: Count) -> WantedBlock? {
  proved require bidder < @plans.size and at < @auction.ranges.size
  proved require payment
    == cost_of(@auction.book.accounts[bidder].held, current_prices_of(@auction.ranges))
  claim (result is not none) == @wants_unsold(bidder, at)
  claim if result is some(row) {
    row.bidder == bidder and row.region == at and @has_figures_of(row)
  }

  plan = try @plans[bidder]
  account = @auction.book.accounts[bidder]
  region = @auction.rules.regions[at]
  price = @auction.ranges[at].start
  nth = account.held[at] + 1
  value = plan.value(at, nth)
  proof one_more_block(account.held, at, @auction.rules.regions)
  proof cost_of_one_more(account.held, at, current_prices_of(@auction.ranges))
  is_wanted = @auction.book.demand[at] < region.supply
    and value >= price
    and nth <= holding_limit(region)
    and not is_cap_full(account.cap, account.blocks)
    and region.points <= @auction.rules.bidders[bidder].eligibility - account.activity
    and plan.can_afford(i128(payment) + price)
  if is_wanted { WantedBlock { bidder, region: at, value, price } } else { none }
}
