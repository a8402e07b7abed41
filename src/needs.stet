// The limits of limits.stet, as the queue sees them. A `Limit` says why one move can't go on now.
// A `Stock` is what's left under such a limit, which many orders can wait in line for:
//
//   A reduction or a switch, held by :supply, waits for :excess in the region that it leaves.
//   An addition, held by :bidder_cap or :eligibility, waits for its bidder's :points_under_cap.
//
// Nothing else can hold back an order whose bids were checked, as `need_is_all` proves.
part of book

// Some moves use a stock up, and others give it back.
internal type Stock =
  | excess(region: Size)
  // Its spare points, or 0 while its cap is full. If those were two stocks, additions that lack
  // each by turns would go back and forth between their lines, and stall the round.
  | points_under_cap(bidder: Size)

// How much of a stock each block of a move uses up.
internal data Need { stock: Stock, amount: Positive }

// What an order with this move waits for, if it has to.
internal fn Move.need(self, regions: [Region]) -> Need {
  claim @has_need(result, regions)

  if @from is some(from) { return Need { stock: :excess(from), amount: 1 } }

  to = @to else panic("a move leaves a region or enters one")
  Need { stock: :points_under_cap(@bidder), amount: regions[to].points }
}

// How much of a stock is left.
internal fn Book.spare(self, stock: Stock) -> Count {
  claim result == @spare_of(stock)

  match stock {
    :excess(region) => @excess(region)
    :points_under_cap(bidder) => {
      account = @accounts[bidder]
      if is_cap_full(account.cap, account.blocks) { 0 } else { account.spare_points() }
    }
  }
}
