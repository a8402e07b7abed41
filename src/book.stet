// Who holds which blocks. Every change of demand or eligibility goes through this module, which
// knows nothing of prices. Regions and bidders are numbered by their position in the rules.
pub module

import ./rules { Bidder, Count, Percent, Positive, Region }

pub data Account {
  held: List<Count>,  // Its accepted demand in each region.
  blocks: Count,      // The total of `held`.
  activity: Count,    // The points that those blocks take up.
  eligibility: Count,
  cap: Count?,
}

pub type Book {
  pub readonly regions: List<Region>,
  pub readonly accounts: List<Account>,
  pub readonly demand: List<Count>,  // For each region.
}
  claim @demand.size == @regions.size
  claim every account in @accounts { account.held.size == @regions.size }

  // The running totals are right.
  claim every at, total in @demand { total == held_in(@accounts, at) }
  claim every account in @accounts {
    account.blocks == account.held.sum() and account.activity == points_of(account.held, @regions)
  }

  claim every account in @accounts { is_within_limits(account, @regions) }

pub spec fn held_in(accounts: [Account], region: Int) -> Int {
  accounts.sum(account => account.held.get(region) else 0)
}

pub spec fn points_of(held: [Count], regions: [Region]) -> Int {
  range_list(0, regions.size).sum(at => points_at(held, regions, at))
}

spec fn points_at(held: [Count], regions: [Region], at: Int) -> Int {
  if 0 <= at < held.size and at < regions.size { held[at] * regions[at].points } else { 0 }
}

pub spec fn is_under(amount: Int, cap: Count?) -> Bool {
  if cap is some(most) { amount <= most } else { true }
}

pub spec fn is_within_limits(account: Account, regions: [Region]) -> Bool {
  account.activity <= account.eligibility
    and is_under(account.blocks, account.cap)
    and every at, region in regions {
      held = account.held.get(at) else 0
      held <= region.supply and is_under(held, region.cap)
    }
}

// Where a bidder's blocks go. An addition has no `from`, a reduction has no `to`, and a switch has
// both.
pub data Move { bidder: Size, from: Size?, to: Size? } where from != to

// What a move changes its bidder's demand in a region by.
pub spec fn change_in(region: Int, move: Move, blocks: Int) -> Int {
  if move.to is some(to) and to == region {
    blocks
  } else if move.from is some(from) and from == region {
    -blocks
  } else {
    0
  }
}

// What can stop a move.
pub type Limit = supply | region_cap | bidder_cap | eligibility

// What a move may have to wait for. Some moves use it up, and others give it back.
internal type Stock =
  | excess(region: Size)
  | points(bidder: Size)  // Those that additions can take, which is none while its cap is full.

// How much of a stock each block of a move uses up.
internal data Need { stock: Stock, amount: Positive }

internal fn Book.new(take regions: List<Region>, bidders: [Bidder]) -> Book {
  claim result.regions == regions and result.accounts.size == bidders.size
  claim every total in result.demand { total == 0 }
  claim every at, bidder in bidders {
    result.accounts[at].eligibility == bidder.eligibility and result.accounts[at].cap == bidder.cap
  }

  nothing: List<Count> = List.filled(regions.size, 0)
  accounts = bidders.map(bidder => Account {
    held: nothing,
    blocks: 0,
    activity: 0,
    eligibility: bidder.eligibility,
    cap: bidder.cap,
  })

  Book { regions, accounts, demand: nothing }
}

// The most blocks that one bidder may hold in a region.
internal fn holding_limit(region: Region) -> Count {
  min(region.supply, region.cap else region.supply)
}

// How far demand exceeds supply in a region.
internal fn Book.excess(self, region: Size) -> Count {
  max(@demand[region] - @regions[region].supply, 0)
}

internal fn Book.has_excess(self) -> Bool {
  claim result == any at, region in @regions { @demand[at] > region.supply }

  for at in 0..@regions.size {
    if @excess(at) > 0 { return true }
  }

  false
}

// The points that each block of a move takes up, less those that it frees.
internal fn Move.extra_points(self, regions: [Region]) -> Int {
  taken = if @to is some(to) { regions[to].points } else { 0 }
  freed = if @from is some(from) { regions[from].points } else { 0 }
  taken - freed
}

// The points that each block of a move uses up, which is 0 if it frees as many as it takes.
pub spec fn Move.points_taken(self, regions: [Region]) -> Int {
  claim result >= 0

  to = @to else return 0
  freed = if @from is some(from) { regions.get(from)?.points else 0 } else { 0 }
  max((regions.get(to)?.points else 0) - freed, 0)
}

// How much of a stock is left.
internal fn Book.spare(self, stock: Stock) -> Count {
  claim result == @spare_of(stock)

  match stock {
    :excess(region) => @excess(region)
    :points(bidder) => {
      account = @accounts[bidder]
      if account.cap == account.blocks { 0 } else { account.eligibility - account.activity }
    }
  }
}

internal spec fn Book.spare_of(self, stock: Stock) -> Int {
  match stock {
    :excess(at) => max((@demand.get(at) else 0) - (@regions.get(at)?.supply else 0), 0)
    :points(bidder) => {
      account = @accounts.get(bidder) else return 0
      if is_under(account.blocks + 1, account.cap) {
        account.eligibility - account.activity
      } else {
        0
      }
    }
  }
}

internal spec fn Book.meets(self, need: Need) -> Bool { need.amount <= @spare_of(need.stock) }

// All that a bid can have to wait for. The checks on bids leave room under the other limits.
internal fn Move.need(self, regions: [Region]) -> Need {
  claim @has_need(result, regions)

  if @from is some(from) { return Need { stock: :excess(from), amount: 1 } }

  to = @to else panic("a move leaves a region or enters one")
  Need { stock: :points(@bidder), amount: regions[to].points }
}

internal spec fn Move.has_need(self, need: Need, regions: [Region]) -> Bool {
  match need.stock {
    :excess(region) => @from == region and need.amount == 1
    :points(bidder) => @bidder == bidder and @from is none and need.amount == @points_taken(regions)
  }
}

// Whether a move can change how much of a stock is left.
internal spec fn Move.touches(self, stock: Stock) -> Bool {
  match stock {
    :excess(region) => @from == region or @to == region
    :points(bidder) => @bidder == bidder
  }
}

// How many blocks one limit lets a move take, or none if the limit doesn't apply to that move.
fn Book.allowance(self, move: Move, limit: Limit) -> Count? {
  account = @accounts[move.bidder]
  match limit {
    :supply => @excess(try move.from)
    :region_cap => {
      to = try move.to
      holding_limit(@regions[to]) - account.held[to]
    }
    :bidder_cap => if move.from is none { (try account.cap) - account.blocks } else { none }
    :eligibility => {
      extra = try Positive.of(move.extra_points(@regions))
      (account.eligibility - account.activity) / extra
    }
  }
}

// The limit that keeps a move from taking even one block, if there is one.
internal fn Book.obstacle(self, move: Move) -> Limit? {
  claim result == @first_broken(move, @accounts.get(move.bidder)?.eligibility else 0)
  claim if not @allows(move, 1) { result is not none }

  Limit.all.first_where(limit => @allowance(move, limit) == 0)
}

// The first limit that would be broken if one block moved, for a bidder with this eligibility.
pub spec fn Book.first_broken(self, move: Move, eligibility: Int) -> Limit? {
  if not @supply_allows(move, 1) { return :supply }

  account = try @accounts.get(move.bidder)
  to = try move.to
  region = try @regions.get(to)
  held = (account.held.get(to) else 0) + 1
  freed = if move.from is some(from) { @regions.get(from)?.points else 0 } else { 0 }
  if held > region.supply or not is_under(held, region.cap) {
    :region_cap
  } else if move.from is none and not is_under(account.blocks + 1, account.cap) {
    :bidder_cap
  } else if account.activity + region.points - freed > eligibility {
    :eligibility
  } else {
    none
  }
}

// How many of the wanted blocks can move now.
internal fn Book.room(self, move: Move, wanted: Count) -> Count {
  claim result <= wanted
  claim result == 0 or @allows(move, result)
  claim result == wanted or not @allows(move, result + 1)

  by_region = min(@allowance(move, :supply) else wanted, @allowance(move, :region_cap) else wanted)
  by_bidder =
    min(@allowance(move, :bidder_cap) else wanted, @allowance(move, :eligibility) else wanted)
  min(wanted, min(by_region, by_bidder))
}

// Whether every rule would still hold if this many blocks moved.
pub spec fn Book.allows(self, move: Move, blocks: Int) -> Bool {
  @supply_allows(move, blocks) and @account_allows(move, blocks)
}

pub spec fn Book.supply_allows(self, move: Move, blocks: Int) -> Bool {
  from = move.from else return true
  region = @regions.get(from) else return false
  (@demand.get(from) else 0) - blocks >= region.supply
}

pub spec fn Book.account_allows(self, move: Move, blocks: Int) -> Bool {
  account = @accounts.get(move.bidder) else return false
  var activity: Int = account.activity, total: Int = account.blocks
  if move.from is some(from) {
    region = @regions.get(from) else return false
    activity -= blocks * region.points
    total -= blocks
  }

  if move.to is some(to) {
    region = @regions.get(to) else return false
    held = (account.held.get(to) else 0) + blocks
    if held > region.supply or not is_under(held, region.cap) { return false }
    activity += blocks * region.points
    total += blocks
  }

  activity <= account.eligibility and is_under(total, account.cap)
}

// Moves blocks. The bidder has to hold those that leave a region.
internal fn Book.apply(edit self, move: Move, blocks: Count) {
  proved require @allows(move, blocks)
  claim @has_terms_of(old self)
  claim every stock: Stock {
    move.touches(stock) or @spare_of(stock) == (old self).spare_of(stock)
  }

  claim every bidder, account in @accounts {
    bidder == move.bidder or account == (old @accounts)[bidder]
  }

  claim @accounts[move.bidder].activity
    <= (old @accounts)[move.bidder].activity + blocks * move.points_taken(@regions)
  claim every at, total in @demand { total == (old @demand)[at] + change_in(at, move, blocks) }
  claim every bidder, account in @accounts {
    every at, held in account.held {
      change = if bidder == move.bidder { change_in(at, move, blocks) } else { 0 }
      held == (old @accounts)[bidder].held[at] + change
    }
  }

  edit account = @accounts[move.bidder]
  if move.from is some(from) {
    account.add(@regions, from, -blocks)
    @demand[from] -= blocks
  }

  if move.to is some(to) {
    account.add(@regions, to, blocks)
    @demand[to] += blocks
  }
}

fn Account.add(edit self, regions: [Region], region: Size, blocks: Int) {
  claim points_of(@held, regions) == points_of(old @held, regions) + blocks * regions[region].points

  spec before = @held
  @held[region] += blocks
  @blocks += blocks
  @activity += blocks * regions[region].points
  proof sum_differs_at(
    range_list(0, regions.size),
    region,
    at => points_at(@held, regions, at),
    at => points_at(before, regions, at),
  )
}

// Whether two books differ only in what's held.
pub spec fn Book.has_terms_of(self, other: Book) -> Bool {
  @regions == other.regions
    and @accounts.size == other.accounts.size
    and every at, account in @accounts {
      account.eligibility == other.accounts[at].eligibility
        and account.cap == other.accounts[at].cap
    }
}

// Shrinks the eligibility of each bidder that uses too little of it.
internal fn Book.apply_activity_rule(edit self, activity_percent: Percent) {
  claim @regions == old @regions and @demand == old @demand and @accounts.size == old @accounts.size
  claim every at, before in old @accounts {
    eligibility = next_eligibility(before.eligibility, before.activity, activity_percent)
    @accounts[at] == Account { ..before, eligibility }
  }

  for edit account in @accounts {
    account.eligibility = next_eligibility(account.eligibility, account.activity, activity_percent)
  }
}

// The eligibility that's left to a bidder whose accepted demand uses `activity` points.
internal fn next_eligibility(
  eligibility: Count,
  activity: Count,
  activity_percent: Percent,
) -> Count {
  spec is_active = activity * 100 >= eligibility * activity_percent

  claim if is_active { result == eligibility } else { result < eligibility }
  claim if not is_active { result == activity * 100 / activity_percent }

  // A bidder never loses the right to what it already holds.
  claim if activity <= eligibility { activity <= result }

  // Rounding up would let a small bidder hold back for free.
  Int(min(i128(eligibility), i128(activity) * 100 / activity_percent))
}
