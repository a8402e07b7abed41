// What holds a move back, and how far it can go.
part of book

// What can stop a move, in the order that a report looks for them.
pub type Limit =
  | supply      // The region that it leaves has no excess demand.
  | region_cap  // No round reports this, since bids that could go past it are refused.
  | bidder_cap  // In a round, this and the next only stop an addition.
  | eligibility

// How many blocks one limit lets a move take, or none if the limit doesn't apply to that move.
fn Book.allowance(self, move: Move, limit: Limit) -> Count? {
  account = @accounts[move.bidder]
  match limit {
    :supply => @excess(try move.from)
    :region_cap => {
      to = try move.to
      holding_limit(@regions[to]) - account.held[to]
    }
    :bidder_cap => if move.from is none { (try account.cap) - account.blocks } else { none }
    :eligibility => {
      extra = try Positive.of(move.extra_points(@regions))
      account.spare_points() / extra
    }
  }
}

// The limit that keeps a move from taking even one block, if there is one.
internal fn Book.obstacle(self, move: Move) -> Limit? {
  claim result == @first_broken(move, @accounts.get(move.bidder)?.eligibility else 0)
  claim if not @allows(move, 1) { result is not none }

  Limit.all.first_where(limit => @allowance(move, limit) == 0)
}

// How many of the wanted blocks can move now.
internal fn Book.movable(self, move: Move, wanted: Count) -> Count {
  claim result <= wanted
  claim result == 0 or @allows(move, result)
  claim result == wanted or not @allows(move, result + 1)

  by_region = min(@allowance(move, :supply) else wanted, @allowance(move, :region_cap) else wanted)
  by_bidder =
    min(@allowance(move, :bidder_cap) else wanted, @allowance(move, :eligibility) else wanted)
  min(wanted, min(by_region, by_bidder))
}
