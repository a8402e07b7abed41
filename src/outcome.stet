// Who wins what when an auction closes, and what they pay.
part of auction

pub data Winner { bidder: Size, held: List<Count>, payment: Count }

pub data Outcome {
  winners: List<Winner>,  // Each bidder that ends with a block.
  prices: List<Price>,    // What one block costs in each region.
  unsold: List<Count>,
}

// The winners and their payments, or none while the auction is open.
pub fn Auction.outcome(self) -> Outcome? {
  claim (result is not none) == @is_closed
  claim if result is some(outcome) {
    outcome.prices == current_prices_of(@ranges)
      and every winner in outcome.winners { @is_billed_rightly(winner, outcome.prices) }
  }

  // Each bidder with a block is listed once, and nobody else is, so nobody pays for another.
  claim if result is some(outcome) {
    every bidder, account in @book.accounts {
      times_listed(outcome.winners, bidder) == if account.held.sum() > 0 { 1 } else { 0 }
    }
  }

  // Every block is either sold once or unsold.
  claim if result is some(outcome) {
    every at, region in @rules.regions {
      won_in(outcome.winners, at) + outcome.unsold[at] == region.supply
    }
  }

  if not @is_closed { return none }

  prices = current_prices(@ranges)
  var winners = List<Winner>()
  for bidder, account in @book.accounts {
    invariant every at in 0..prices.size {
      won_in(winners, at) == held_in(@book.accounts[..bidder], at)
    }

    invariant every other, its in @book.accounts {
      times_listed(winners, other) == if other < bidder and its.blocks > 0 { 1 } else { 0 }
    }

    if account.blocks == 0 { continue }
    winners.push(Winner { bidder, held: account.held, payment: cost(account.held, prices) })
  }

  unsold: List<Count> =
    List.filled_by(prices.size, at => @rules.regions[at].supply - @book.demand[at])
  Outcome { winners, prices, unsold }
}

internal fn cost(held: [Count], prices: [Price]) -> Count {
  claim result == cost_of(held, prices)

  var total: Count = 0
  for at, blocks in held { total += blocks * prices[at] }
  total
}
