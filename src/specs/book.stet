// The terms in which claims say what a book holds, and which moves it allows. None of this runs.
part of book

pub spec fn held_in(accounts: [Account], region: Int) -> Int {
  accounts.sum(account => account.held.get(region) else 0)
}

pub spec fn points_of(held: [Count], regions: [Region]) -> Int {
  range_list(0, regions.size).sum(at => points_at(held, regions, at))
}

spec fn points_at(held: [Count], regions: [Region], at: Int) -> Int {
  if 0 <= at < held.size and at < regions.size { held[at] * regions[at].points } else { 0 }
}

pub spec fn is_under(amount: Int, cap: Count?) -> Bool {
  if cap is some(most) { amount <= most } else { true }
}

pub spec fn is_within_limits(account: Account, regions: [Region]) -> Bool {
  account.activity <= account.eligibility
    and is_under(account.blocks, account.cap)
    and every at, region in regions {
      held = account.held.get(at) else 0
      held <= region.supply and is_under(held, region.cap)
    }
}

// What a move changes its bidder's demand in a region by.
pub spec fn change_in(region: Int, move: Move, blocks: Int) -> Int {
  if move.to is some(to) and to == region {
    blocks
  } else if move.from is some(from) and from == region {
    -blocks
  } else {
    0
  }
}

// The points that each block of a move uses up, which is 0 if it frees as many as it takes.
pub spec fn Move.points_taken(self, regions: [Region]) -> Int {
  claim result >= 0

  to = @to else return 0
  freed = if @from is some(from) { regions.get(from)?.points else 0 } else { 0 }
  max((regions.get(to)?.points else 0) - freed, 0)
}

// The first limit that would be broken if one block moved, for a bidder with this eligibility.
pub spec fn Book.first_broken(self, move: Move, eligibility: Int) -> Limit? {
  if not @supply_allows(move, 1) { return :supply }

  account = try @accounts.get(move.bidder)
  to = try move.to
  region = try @regions.get(to)
  held = (account.held.get(to) else 0) + 1
  freed = if move.from is some(from) { @regions.get(from)?.points else 0 } else { 0 }
  if held > region.supply or not is_under(held, region.cap) {
    :region_cap
  } else if move.from is none and not is_under(account.blocks + 1, account.cap) {
    :bidder_cap
  } else if account.activity + region.points - freed > eligibility {
    :eligibility
  } else {
    none
  }
}

// Whether every rule would still hold if this many blocks moved.
pub spec fn Book.allows(self, move: Move, blocks: Int) -> Bool {
  @supply_allows(move, blocks) and @account_allows(move, blocks)
}

pub spec fn Book.supply_allows(self, move: Move, blocks: Int) -> Bool {
  from = move.from else return true
  region = @regions.get(from) else return false
  (@demand.get(from) else 0) - blocks >= region.supply
}

pub spec fn Book.account_allows(self, move: Move, blocks: Int) -> Bool {
  account = @accounts.get(move.bidder) else return false
  var activity: Int = account.activity, total: Int = account.blocks
  if move.from is some(from) {
    region = @regions.get(from) else return false
    activity -= blocks * region.points
    total -= blocks
  }

  if move.to is some(to) {
    region = @regions.get(to) else return false
    held = (account.held.get(to) else 0) + blocks
    if held > region.supply or not is_under(held, region.cap) { return false }
    activity += blocks * region.points
    total += blocks
  }

  activity <= account.eligibility and is_under(total, account.cap)
}

// Whether two books differ only in what's held.
pub spec fn Book.has_terms_of(self, other: Book) -> Bool {
  @regions == other.regions
    and @accounts.size == other.accounts.size
    and every at, account in @accounts {
      account.eligibility == other.accounts[at].eligibility
        and account.cap == other.accounts[at].cap
    }
}

internal spec fn Book.spare_of(self, stock: Stock) -> Int {
  match stock {
    :excess(at) => max((@demand.get(at) else 0) - (@regions.get(at)?.supply else 0), 0)
    :points_under_cap(bidder) => {
      account = @accounts.get(bidder) else return 0
      if is_under(account.blocks + 1, account.cap) {
        account.eligibility - account.activity
      } else {
        0
      }
    }
  }
}

internal spec fn Book.meets(self, need: Need) -> Bool { need.amount <= @spare_of(need.stock) }

internal spec fn Move.has_need(self, need: Need, regions: [Region]) -> Bool {
  match need.stock {
    :excess(region) => @from == region and need.amount == 1
    :points_under_cap(bidder) =>
      @bidder == bidder and @from is none and need.amount == @points_taken(regions)
  }
}

// Whether a move can change how much of a stock is left.
internal spec fn Move.touches(self, stock: Stock) -> Bool {
  match stock {
    :excess(region) => @from == region or @to == region
    :points_under_cap(bidder) => @bidder == bidder
  }
}
