// Who holds which blocks. Every change of demand or eligibility goes through this module, which
// knows nothing of prices. Regions and bidders are numbered by their position in the rules.
pub module

part limits, needs, specs/book, proofs/book

import ./rules { Bidder, Count, Percent, Positive, Region }

pub data Account {
  held: List<Count>,  // Its accepted demand in each region.
  blocks: Count,      // The total of `held`.
  activity: Count,    // The points that those blocks take up.
  eligibility: Count,
  cap: Count?,
}

pub type Book {
  pub readonly regions: List<Region>,
  pub readonly accounts: List<Account>,
  pub readonly demand: List<Count>,  // For each region.
}
  claim @demand.size == @regions.size
  claim every account in @accounts { account.held.size == @regions.size }

  // The running totals are right.
  claim every at, total in @demand { total == held_in(@accounts, at) }
  claim every account in @accounts {
    account.blocks == account.held.sum() and account.activity == points_of(account.held, @regions)
  }

  claim every account in @accounts { is_within_limits(account, @regions) }

// Where a bidder's blocks go. An addition has no `from`, a reduction has no `to`, and a switch has
// both.
pub data Move { bidder: Size, from: Size?, to: Size? } where from != to

internal fn Book.new(take regions: List<Region>, bidders: [Bidder]) -> Book {
  claim result.regions == regions and result.accounts.size == bidders.size
  claim every total in result.demand { total == 0 }
  claim every at, bidder in bidders {
    result.accounts[at].eligibility == bidder.eligibility and result.accounts[at].cap == bidder.cap
  }

  nothing: List<Count> = List.filled(regions.size, 0)
  accounts = bidders.map(bidder => Account {
    held: nothing,
    blocks: 0,
    activity: 0,
    eligibility: bidder.eligibility,
    cap: bidder.cap,
  })

  Book { regions, accounts, demand: nothing }
}

// The most blocks that one bidder may hold in a region.
internal fn holding_limit(region: Region) -> Count {
  min(region.supply, region.cap else region.supply)
}

// Whether a bidder with this many blocks has no place under its cap for another.
internal fn is_cap_full(cap: Count?, blocks: Count) -> Bool {
  claim result == not is_under(blocks + 1, cap)

  cap is some(most) and blocks >= most
}

// The points of its eligibility that its blocks don't take up.
internal fn Account.spare_points(self) -> Int { @eligibility - @activity }

// How far demand exceeds supply in a region.
internal fn Book.excess(self, region: Size) -> Count {
  max(@demand[region] - @regions[region].supply, 0)
}

internal fn Book.has_excess(self) -> Bool {
  claim result == any at, region in @regions { @demand[at] > region.supply }

  for at in 0..@regions.size {
    if @excess(at) > 0 { return true }
  }

  false
}

// The points that each block of a move takes up, less those that it frees.
internal fn Move.extra_points(self, regions: [Region]) -> Int {
  taken = if @to is some(to) { regions[to].points } else { 0 }
  freed = if @from is some(from) { regions[from].points } else { 0 }
  taken - freed
}

// Moves blocks. The bidder has to hold those that leave a region.
internal fn Book.apply(edit self, move: Move, blocks: Count) {
  proved require @allows(move, blocks)
  claim @has_terms_of(old self)
  claim every stock: Stock {
    move.touches(stock) or @spare_of(stock) == (old self).spare_of(stock)
  }

  claim every bidder, account in @accounts {
    bidder == move.bidder or account == (old @accounts)[bidder]
  }

  claim @accounts[move.bidder].activity
    <= (old @accounts)[move.bidder].activity + blocks * move.points_taken(@regions)
  claim every at, total in @demand { total == (old @demand)[at] + change_in(at, move, blocks) }
  claim every bidder, account in @accounts {
    every at, held in account.held {
      change = if bidder == move.bidder { change_in(at, move, blocks) } else { 0 }
      held == (old @accounts)[bidder].held[at] + change
    }
  }

  edit account = @accounts[move.bidder]
  if move.from is some(from) {
    account.add(@regions, from, -blocks)
    @demand[from] -= blocks
  }

  if move.to is some(to) {
    account.add(@regions, to, blocks)
    @demand[to] += blocks
  }
}

fn Account.add(edit self, regions: [Region], region: Size, blocks: Int) {
  claim points_of(@held, regions) == points_of(old @held, regions) + blocks * regions[region].points

  spec before = @held
  @held[region] += blocks
  @blocks += blocks
  @activity += blocks * regions[region].points
  proof sum_differs_at(
    range_list(0, regions.size),
    region,
    at => points_at(@held, regions, at),
    at => points_at(before, regions, at),
  )
}

// Shrinks the eligibility of each bidder that uses too little of it.
internal fn Book.apply_activity_rule(edit self, activity_percent: Percent) {
  claim @regions == old @regions and @demand == old @demand and @accounts.size == old @accounts.size
  claim every at, before in old @accounts {
    eligibility = next_eligibility(before.eligibility, before.activity, activity_percent)
    @accounts[at] == Account { ..before, eligibility }
  }

  for edit account in @accounts {
    account.eligibility = next_eligibility(account.eligibility, account.activity, activity_percent)
  }
}

// The eligibility that's left to a bidder whose accepted demand uses `activity` points.
internal fn next_eligibility(
  eligibility: Count,
  activity: Count,
  activity_percent: Percent,
) -> Count {
  spec is_active = activity * 100 >= eligibility * activity_percent

  claim if is_active { result == eligibility } else { result < eligibility }
  claim if not is_active { result == activity * 100 / activity_percent }

  // A bidder never loses the right to what it already holds.
  claim if activity <= eligibility { activity <= result }

  // Rounding up would let a small bidder hold back for free.
  Int(min(i128(eligibility), i128(activity) * 100 / activity_percent))
}
