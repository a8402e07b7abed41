// Plays random auctions in the library and in a slow, plain model that shares no logic with it.
import random
import ./auction { Auction, RoundBids, RoundError }
import ./bids { Bid }
import ./book { Limit }
import ./helpers { add, reduce, switch }
import ./orders { Order }
import ./plans { Plan, Plans }
import ./rehearsal { Rehearsal }
import ./report { ending_text }
import ./rules { Bidder, Positive, Region, Rules }

// Regions go by name here. "" stands for none.
data Request {
  bidder: Int,
  from: Text,
  to: Text,
  blocks: Int,
  price: Int,
  is_implied: Bool = false,
  accepted: Int = 0,
  obstacle: Limit? = none,
}

type Holdings = List<Map<Text, Int>>

data Model {
  rules: Rules,
  held: Holdings,
  eligibility: List<Int>,
  price: Map<Text, Int>,
  clock: Map<Text, Int>,
}

fn Model.new(rules: Rules) -> Model {
  opening = Map<Text, Int>.of(rules.regions, region => (region.name, region.opening_price))
  Model {
    rules,
    held: rules.bidders.map(_ => Map<Text, Int>.of(rules.regions, region => (region.name, 0))),
    eligibility: rules.bidders.map(bidder => bidder.eligibility),
    price: opening,
    clock: opening,
  }
}

fn demand(held: Holdings, region: Str) -> Int { held.sum(own => own[region]) }

fn moved(take held: Holdings, request: Request, blocks: Int) -> Holdings {
  if request.from != "" { held[request.bidder][request.from] -= blocks }
  if request.to != "" { held[request.bidder][request.to] += blocks }
  held
}

fn Model.points(self, own: Map<Text, Int>) -> Int {
  @rules.regions.sum(region => own[region.name] * region.points)
}

fn Model.may_hold(self, bidder: Int, own: Map<Text, Int>) -> Bool {
  for region in @rules.regions {
    if not 0 <= own[region.name] <= region.supply { return false }
    if region.cap is some(cap) and own[region.name] > cap { return false }
  }

  if @rules.bidders[bidder].cap is some(cap) and own.values().sum() > cap { return false }
  @points(own) <= @eligibility[bidder]
}

fn Model.requests(self, bidder: Int, bids: RoundBids) -> List<Request> {
  own = bids.get(@rules.bidders[bidder].name)
    else return @held[bidder].filter_map((from, blocks) => {
      if blocks > 0 {
        Request { bidder, from, to: "", blocks, price: @price[from], is_implied: true }
      } else {
        none
      }
    })

  own.map(bid => match bid {
    :add(it) => Request { bidder, from: "", to: it.region, blocks: it.blocks, price: 0 }
    :reduce(it) => Request { bidder, from: it.region, to: "", blocks: it.blocks, price: it.price }
    :switch(it) => Request { bidder, from: it.from, to: it.to, blocks: it.blocks, price: it.price }
  })
}

fn Model.is_valid(self, bidder: Int, bids: RoundBids) -> Bool {
  requests = @requests(bidder, bids)
  var held = @held
  for request in requests {
    held = moved(held, request, request.blocks)
    if request.from == "" { continue }
    if not @price[request.from] <= request.price <= @clock[request.from] { return false }
    if requests.any(other => other.to == request.from) { return false }
  }

  @may_hold(bidder, held[bidder]) and @has_points_for_switches(bidder, requests)
}

// If there's an upward switch, those and the additions have to fit with nothing else accepted.
fn Model.has_points_for_switches(self, bidder: Int, requests: [Request]) -> Bool {
  upward = requests.filter(it => {
    it.from != "" and @points(moved(@held, it, 1)[bidder]) > @points(@held[bidder])
  })

  var held = @held
  for request in upward + requests.filter(it => it.from == "") {
    held = moved(held, request, request.blocks)
  }

  upward.is_empty() or @points(held[bidder]) <= @eligibility[bidder]
}

// These prices are small enough for floats to order them exactly.
fn Model.price_point(self, request: Request) -> F64 {
  if request.from == "" { return 0.0 }
  F64(request.price - @price[request.from]) / F64(@clock[request.from] - @price[request.from])
}

// Tries every amount, from the largest down.
fn Model.accept(edit self, edit request: Request) -> Bool {
  for blocks in reverse 1..request.blocks - request.accepted + 1 {
    held = moved(@held, request, blocks)
    is_short = @rules.regions.any(region => {
      region.name == request.from and demand(held, region.name) < region.supply
    })

    if not is_short and @may_hold(request.bidder, held[request.bidder]) {
      @held = held
      request.accepted += blocks
      return true
    }
  }

  false
}

// Moves one more block, and names the first rule that this breaks.
fn Model.obstacle(self, request: Request) -> Limit? {
  if request.accepted == request.blocks { return none }

  held = moved(@held, request, 1)
  own = held[request.bidder]
  if @rules.regions.any(it => it.name == request.from and demand(held, it.name) < it.supply) {
    :supply
  } else if @rules.regions.any(it => own[it.name] > min(it.supply, it.cap else it.supply)) {
    :region_cap
  } else if @rules.bidders[request.bidder].cap is some(cap) and own.values().sum() > cap {
    :bidder_cap
  } else if @points(own) > @eligibility[request.bidder] {
    :eligibility
  } else {
    panic("the model left a request that could move")
  }
}

// Walks up the multiples of the step that are above the price, while the next is at least as near.
fn Model.next_clock(self, region: Region, price: Int) -> Int {
  whole = (price * (100 + @rules.increment_percent)).ceil_div(100)
  var clock = price + 1
  while clock % region.price_step != 0 { clock += 1 }
  while (clock + region.price_step - whole).abs() <= (clock - whole).abs() {
    clock += region.price_step
  }

  clock
}

// Each request joins a queue in price order, and the queue is retried after every change.
fn Model.play(edit self, bids: RoundBids, draw: [Size]) -> List<Request> {
  var queue = List<Request>()
  for request in draw
      .flat_map(bidder => @requests(bidder, bids))
      .sorted_by(it => @price_point(it)) {
    queue.push(request)
    var at = 0
    while at < queue.size {
      at = if @accept(edit queue[at]) { 0 } else { at + 1 }
    }
  }

  for edit request in queue { request.obstacle = @obstacle(request) }

  for region in copy @rules.regions {
    name = region.name
    exits = queue.filter(it => it.from == name and it.accepted > 0).map(it => it.price)
    price = if demand(@held, name) > region.supply {
      @clock[name]
    } else {
      exits.max() else @price[name]
    }

    @price[name] = price
    @clock[name] = @next_clock(region, price)
  }

  for bidder in 0..@held.size {
    while @points(@held[bidder]) * 100 < @eligibility[bidder] * @rules.activity_percent {
      @eligibility[bidder] -= 1
    }
  }

  queue
}

fn random_rules(edit rng: random.Rng) -> Rules {
  Rules {
    regions: List.filled_by(rng.between(1, 4), at => Region {
      name: "region {at}",
      supply: rng.between(1, 4),
      points: rng.between(1, 3),
      opening_price: rng.between(1, 60),
      cap: if rng.chance(0.3) { rng.below(4) } else { none },
      price_step: if rng.chance(0.4) { rng.between(2, 12) } else { 1 },
    }),
    bidders: List.filled_by(rng.between(2, 6), at => Bidder {
      name: "bidder {at}",
      eligibility: rng.below(20),
      cap: if rng.chance(0.3) { rng.below(7) } else { none },
    }),
    increment_percent: rng.between(1, 30),
    activity_percent: rng.between(50, 100),
    seed: rng.below(1000),
  }
}

// Its price may be just out of range.
fn Model.random_bid(self, edit rng: random.Rng) -> Bid {
  from = @rules.regions[rng.below(@rules.regions.size)].name
  to = @rules.regions[rng.below(@rules.regions.size)].name
  blocks = rng.between(1, 3)
  price = rng.between(max(@price[from] - 1, 1), @clock[from] + 1)
  match rng.below(4) {
    0 => add(to, blocks)
    1 => reduce(from, blocks, price)
    else => switch(from, to, blocks, price)
  }
}

// Keeps the random bids that the model finds valid, and expects the library to refuse the others.
fn Model.random_round(self, edit rng: random.Rng, edit auction: Auction) -> RoundBids {
  var bids = RoundBids()
  for bidder, terms in @rules.bidders {
    if rng.chance(0.05) { continue }
    bids[terms.name] = []
    for _ in 0..rng.below(if auction.rounds_played == 0 { 30 } else { 12 }) {
      bids[terms.name].push(@random_bid(edit rng))
      if @is_valid(bidder, bids) { continue }
      expect auction.play(bids) fails RoundError.bad_bids(_, _)
      _ = bids[terms.name].pop()
    }
  }

  bids
}

fn as_request(order: Order, regions: [Region]) -> Request {
  Request {
    bidder: order.move.bidder,
    from: if order.move.from is some(from) { regions[from].name } else { "" },
    to: if order.move.to is some(to) { regions[to].name } else { "" },
    blocks: order.blocks,
    price: order.price else 0,
    is_implied: order.is_implied,
    accepted: order.accepted,
    obstacle: order.obstacle,
  }
}

// Returns each round's requests.
fn compare(seed: Int) -> List<List<Request>> {
  var rng = random.new(seed)
  rules = random_rules(edit rng)
  var auction = Auction.new(rules), model = Model.new(rules), rounds = List<List<Request>>()
  while auction.rounds_played < 30 and not auction.is_closed {
    bids = model.random_round(edit rng, edit auction)
    report = auction.play(bids)
    expect report.draw.sorted() == List.filled_by(rules.bidders.size, at => at)

    queue = model.play(bids, report.draw)
    expect report.orders.map(order => as_request(order, rules.regions)) == queue
    expect report.accounts.map(it => it.held.map(blocks => Int(blocks)))
      == model.held.map(own => own.values())
    expect report.accounts.map(it => it.eligibility) == model.eligibility
    expect report.prices == model.price.values()
    expect auction.is_closed == rules.regions.all(it => demand(model.held, it.name) <= it.supply)
    if not auction.is_closed {
      expect auction.ranges.map(range => Int(range.clock)) == model.clock.values()
    }

    rounds.push(queue)
  }

  if auction.outcome() is some(outcome) {
    bills = model.held.map(own => own.map((region, blocks) => blocks * model.price[region]).sum())
    expect outcome.winners.map(winner => (Int(winner.bidder), Int(winner.payment)))
      == List.filled_by(bills.size, at => (Int(at), bills[at])).filter(((_, bill)) => bill > 0)
  }

  rounds
}

test "a random auction goes as it does in the model" (seed: Int) { _ = compare(seed) }

test "the random auctions are long and varied enough to show something" {
  auctions = List.filled_by(200, seed => compare(seed))
  expect auctions.count(rounds => rounds.size >= 4) >= 50

  // A region's cap never holds a bid back, since bids that could exceed it are refused.
  requests = auctions.flat_map(rounds => rounds.flat_map(round => round))
  expect Limit.all.filter(limit => requests.any(it => it.obstacle == limit))
    == [:supply, :bidder_cap, :eligibility]

  // Many switches are held back, and none by anything but a lack of excess demand.
  held_back = requests.filter(it => it.from != "" and it.to != "" and it.accepted < it.blocks)
  expect held_back.size >= 50 and held_back.all(it => it.obstacle == :supply)
}

data Block { region: Region, nth: Int }

fn worth_of(plan: Plan, region: Str, nth: Int) -> Int {
  (plan.values.get(region) else return 0).get(nth - 1) else 0
}

fn is_in_budget(plan: Plan, amount: Int) -> Bool { amount <= (plan.budget else amount) }

fn raised(take risk: Map<Text, Int>, region: Str, amount: Int) -> Map<Text, Int> {
  risk[region] = max(risk[region], amount)
  risk
}

// Lists every block, goes down the whole list, and then tries every price for each reduction.
fn Model.planned_bids(self, bidder: Int, plan: Plan) -> List<Bid> {
  var risk = Map<Text, Int>(), counts = Map<Text, Int>(), listed = List<Block>()
  for region in @rules.regions {
    risk[region.name] = @held[bidder][region.name] * @price[region.name]
    counts[region.name] = 0
    for at, value in plan.values.get(region.name) else [] {
      if value >= @clock[region.name] { listed.push(Block { region, nth: at + 1 }) }
    }
  }

  // No block takes more than 3 points, so sixths are exact.
  listed.sort_by(
    it => (@clock[it.region.name] - worth_of(plan, it.region.name, it.nth)) * 6 / it.region.points
  )

  var chosen = List<Region>()
  for block in listed {
    name = block.region.name
    var more = copy counts
    more[name] += 1
    at_risk = raised(risk, name, more[name] * @clock[name])
    later = chosen.sum(it => @next_clock(it, @clock[it.name]))
    if @may_hold(bidder, more)
        and is_in_budget(plan, at_risk.values().sum())
        and is_in_budget(plan, @clock[name] + later) {
      chosen.push(block.region)
      counts = more
      risk = at_risk
    }
  }

  var bids = List<Bid>()
  for name, held in @held[bidder] {
    if counts[name] > held { bids.push(add(name, counts[name] - held)) }

    var prices = List<Int>()
    for nth in reverse counts[name] + 1..held + 1 {
      var best = @price[name]
      for price in @price[name]..=@clock[name] {
        total = raised(risk, name, nth * price).values().sum()
        if price <= worth_of(plan, name, nth) and is_in_budget(plan, total) { best = price }
      }

      risk = raised(risk, name, nth * best)
      prices.push(best)
    }

    for price in Set.of(prices) {
      bids.push(reduce(name, prices.count(it => it == price), price))
    }
  }

  bids
}

// Values are coarse, so that they often tie, and may go on beyond the supply.
fn random_plan(edit rng: random.Rng, rules: Rules) -> Plan {
  var values = Map<Text, List<Positive>>()
  for region in reverse rules.regions {
    if rng.chance(0.2) { continue }
    listed: List<Positive> =
      List.filled_by(rng.below(6), _ => max(region.opening_price + 6 * rng.between(-1, 8), 1))
    values[region.name] = listed.sorted().reversed()
  }

  Plan { values, budget: if rng.chance(0.6) { rng.between(1, 300) } else { none } }
}

// Gives each bidder with a plan one more block of each region in turn, with its points as they were
// at the opening. Each row has single spaces between its cells.
fn Model.wanted_rows(self, plans: Plans) -> List<Text> {
  opening = Model.new(@rules)
  var rows = List<Text>()
  for at, bidder in @rules.bidders {
    plan = plans.get(bidder.name) else continue
    for region in @rules.regions {
      var more = copy @held[at]
      more[region.name] += 1
      value = worth_of(plan, region.name, more[region.name])
      if demand(@held, region.name) < region.supply
          and value >= @price[region.name]
          and opening.may_hold(at, more)
          and is_in_budget(plan, more.map((name, blocks) => blocks * @price[name]).sum()) {
        rows.push("{bidder.name} {region.name} {value} {@price[region.name]}")
      }
    }
  }

  rows
}

fn printed_wanted_rows(rehearsal: Rehearsal) -> List<Text> {
  text = ending_text(rehearsal)
  (_, some(rows)) = text.cut_text("Wanted but unsold  Value  Price\n") else return []
  expect not rows.is_empty()
  rows.lines().map(row => row.words().list().join(" "))
}

// The requests of the plans that have a budget, and the rows of blocks that are wanted but unsold.
data Comparison { requests: List<Request>, wanted: List<Text> }

// Some bidders only ever bid by their plans, and the others often bid at random instead.
fn compare_plans(seed: Int) -> Comparison {
  var rng = random.new(seed), plans = Plans(), faithful = Set<Text>()
  rules = random_rules(edit rng)
  for bidder in rules.bidders {
    if rng.chance(0.1) { continue }
    plans[bidder.name] = random_plan(edit rng, rules)
    if rng.chance(0.6) { faithful.add(bidder.name) }
  }

  var rehearsal = Rehearsal.new(rules, plans), model = Model.new(rules), requests = List<Request>()
  while rehearsal.auction.rounds_played < 30 and not rehearsal.auction.is_closed {
    var trial = copy rehearsal.auction
    var written = model.random_round(edit rng, edit trial)
    written.retain((name, _) => not plans.has(name) or (not faithful.has(name) and rng.chance(0.5)))

    var bids = copy written
    for at, bidder in rules.bidders {
      if written.has(bidder.name) { continue }
      bids[bidder.name] = model.planned_bids(at, plans.get(bidder.name) else continue)
      expect model.is_valid(at, bids)
    }

    played = rehearsal.play(written)
    queue = model.play(bids, played.report.draw)
    expect played.report.orders.map(order => as_request(order, rules.regions)) == queue

    for at, bidder in rules.bidders {
      expect played.by_plan.has(at) == (plans.has(bidder.name) and not written.has(bidder.name))
      if not faithful.has(bidder.name) { continue }
      plan = plans[bidder.name]
      own = model.held[at]
      expect is_in_budget(plan, own.map((name, blocks) => blocks * model.price[name]).sum())
      expect own.all((name, nth) => nth == 0 or model.price[name] <= worth_of(plan, name, nth))
      if plan.budget is not none { requests.extend(queue.filter(it => it.bidder == at)) }
    }
  }

  wanted: List<Text> = if rehearsal.auction.is_closed { model.wanted_rows(plans) } else { [] }
  expect printed_wanted_rows(rehearsal) == wanted
  Comparison { requests, wanted }
}

test "plans bid as they do in the model, within their budgets and values" (seed: Int) {
  _ = compare_plans(seed)
}

test "the random plans' reductions and additions are often held back" {
  requests = List.filled_by(1500, seed => compare_plans(seed)).flat_map(each => each.requests)
  expect requests.count(it => it.obstacle == :supply) >= 100
  expect requests.count(it => it.obstacle == :eligibility) >= 10
  expect requests.count(it => it.from != "" and it.blocks > 1) >= 50
}

test "the random plans often want one unsold block, several, or none" {
  sizes = List.filled_by(1500, seed => min(compare_plans(seed).wanted.size, 2))
  expect [0, 1, 2].all(size => sizes.count(it => it == size) >= 50)
}
