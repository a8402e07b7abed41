// Processes one round's bids: puts them in price order, accepts what the book allows, and sets
// the prices that follow.
pub module

part proofs/orders

import ./book { Account, Book, Limit, Move, Need, change_in, is_under }
import ./queue { Queue }
import ./rules { Count, Positive, Price, Region }

// The prices that a region can end a round at.
pub data PriceRange { start: Price, clock: Price } where start <= clock

// Each region's price as things stand, which is where its range for the next round starts.
internal fn current_prices(ranges: [PriceRange]) -> List<Price> {
  claim result == current_prices_of(ranges)

  ranges.map(range => range.start)
}

// The same, for claims.
internal spec fn current_prices_of(ranges: [PriceRange]) -> [Price] {
  ranges.map(range => range.start)
}

// A bid that has been checked, and what has become of it.
pub data Order {
  move: Move,
  blocks: Positive,
  price: Price?,             // The price in the region that it leaves. An addition has none.
  is_implied: Bool = false,  // It stands for the silence of its bidder.
  accepted: Count = 0,
  obstacle: Limit? = none,  // What kept the rest from being accepted.
} where accepted <= blocks and (price is none) == (move.from is none)

pub spec fn Order.is_priced_in(self, ranges: [PriceRange]) -> Bool {
  from = @move.from else return true
  from < ranges.size and ranges[from].start <= (@price else 0) <= ranges[from].clock
}

pub spec fn Order.is_ready(self, ranges: [PriceRange]) -> Bool {
  @accepted == 0 and @obstacle is none and @is_priced_in(ranges)
}

// How far along its region's range an order's price lies, as the fraction rise / span.
data Progress { rise: Int, span: Positive }

// sort_by_price's callers prove that the range is there. It's looked up with `get` because a sort
// is only proved to keep its ties if its comparison can't panic on any input.
fn Order.progress(self, ranges: [PriceRange]) -> Progress {
  if @move.from is some(from) and @price is some(price) and ranges.get(from) is some(range) {
    // The first round's ranges are a single price.
    return Progress { rise: price - range.start, span: max(range.clock - range.start, 1) }
  }

  Progress { rise: 0, span: 1 }
}

fn Progress.is_below(self, other: Progress) -> Bool {
  i128(@rise) * other.span < i128(other.rise) * @span
}

fn Order.is_before(self, other: Order, ranges: [PriceRange]) -> Bool {
  @progress(ranges).is_below(other.progress(ranges))
}

// Whether `a` is less far than `b` along its region's range. An addition is at the very start.
pub spec fn is_sooner(a: Order, b: Order, ranges: [PriceRange]) -> Bool {
  rise_of(a, ranges) * span_of(b, ranges) < rise_of(b, ranges) * span_of(a, ranges)
}

spec fn rise_of(order: Order, ranges: [PriceRange]) -> Int {
  from = order.move.from else return 0
  range = ranges.get(from) else return 0
  (order.price else 0) - range.start
}

spec fn span_of(order: Order, ranges: [PriceRange]) -> Int {
  from = order.move.from else return 1
  range = ranges.get(from) else return 1
  max(range.clock - range.start, 1)
}

pub spec fn is_stably_sorted(orders: [Order], unsorted: [Order], ranges: [PriceRange]) -> Bool {
  every later in 0..orders.size {
    every earlier in 0..later {
      may_precede(orders[earlier], orders[later], unsorted, ranges)
    }
  }
}

spec fn may_precede(a: Order, b: Order, unsorted: [Order], ranges: [PriceRange]) -> Bool {
  not is_sooner(b, a, ranges) and (is_sooner(a, b, ranges) or appears_before(unsorted, a, b))
}

// Sorts as if all the clocks ran together from their start prices. Ties keep their order.
internal fn sort_by_price(edit orders: List<Order>, ranges: [PriceRange]) {
  proved require every order in orders { order.is_priced_in(ranges) }
  claim is_permutation(orders, old orders) and is_in_price_order(orders)
  claim is_stably_sorted(orders, old orders, ranges)

  orders.sort_with((a, b) => a.is_before(b, ranges))
  prove orders.sorted((a, b) => is_sooner(a, b, ranges))
}

spec fn is_no_dearer(a: Order, b: Order) -> Bool {
  if a.move.from == b.move.from { (a.price else 0) <= (b.price else 0) }
}

// Of two orders that leave the same region, the cheaper one comes first.
pub spec fn is_in_price_order(orders: [Order]) -> Bool {
  every later in 0..orders.size {
    every earlier in 0..later { is_no_dearer(orders[earlier], orders[later]) }
  }
}

// What the accepted parts of these orders change a bidder's demand in a region by.
pub spec fn net_change(orders: [Order], bidder: Int, region: Int) -> Int {
  orders.sum(order => if order.move.bidder == bidder {
    change_in(region, order.move, order.accepted)
  } else {
    0
  })
}

// If any of this order's blocks left a region, there's still demand for every block there.
pub spec fn Order.leaves_none_unsold(self, book: Book) -> Bool {
  from = @move.from else return true
  region = book.regions.get(from) else return @accepted == 0
  @accepted == 0 or (book.demand.get(from) else 0) >= region.supply
}

// It's a reduction or a switch, and some of its blocks haven't been let go.
pub spec fn Order.is_kept_in(self) -> Bool { @move.from is not none and @accepted < @blocks }

// An order "has room" if that's certain for the whole round: a switch would fit in its bidder's
// account, and an addition under its region's cap, whichever other orders were accepted first. It
// may still have to wait, and `Book.movable` says how many of its blocks can go now.
pub spec fn orders_have_room(orders: [Order], book: Book) -> Bool {
  opaque
  every order in orders {
    book.accounts.get(order.move.bidder) is some(account)
      and has_room(order.move, orders, account, book.regions)
  }
}

// Orders that free blocks or points count for nothing here, since they may be held back.
pub spec fn has_room(move: Move, orders: [Order], account: Account, regions: [Region]) -> Bool {
  to = move.to else return true
  region = regions.get(to) else return false
  most = (account.held.get(to) else 0) + blocks_to_enter(orders, move.bidder, to)
  if most > region.supply or not is_under(most, region.cap) { return false }

  from = move.from else return true
  from < regions.size
    and if move.points_taken(regions) > 0 {
      account.activity + points_to_take(orders, move.bidder, regions) <= account.eligibility
    }
}

spec fn blocks_to_enter(orders: [Order], bidder: Int, region: Int) -> Int {
  orders.sum(
    order => if order.move.bidder == bidder and order.move.to is some(to) and to == region {
      order.blocks - order.accepted
    } else {
      0
    }
  )
}

pub spec fn points_to_take(orders: [Order], bidder: Int, regions: [Region]) -> Int {
  orders.sum(order => if order.move.bidder == bidder {
    (order.blocks - order.accepted) * order.move.points_taken(regions)
  } else {
    0
  })
}

// Accepts orders until none can move. Each step takes the first order that can, as far as it can,
// so an order that had to wait goes ahead of later ones as soon as it can move.
internal fn process(edit book: Book, edit orders: List<Order>) {
  proved require every order in orders { order.accepted == 0 and order.obstacle is none }
  proved require orders_have_room(orders, book)
  claim terminates
  claim book.has_terms_of(old book)
  claim orders.size == old orders.size
  claim every at, order in orders { order.is_same_bid((old orders)[at]) }
  claim every at, region in book.regions {
    book.demand[at] >= min((old book.demand)[at], region.supply)
  }

  claim every order in orders { order.leaves_none_unsold(book) }
  claim every bidder, account in book.accounts {
    every at, held in account.held {
      held == (old book.accounts)[bidder].held[at] + net_change(orders, bidder, at)
    }
  }

  claim every order in orders { order.is_at_rest(book) }
  claim every order in orders {
    if order.is_kept_in() { not book.supply_allows(order.move, 1) }
  }

  claim every order in orders { order.is_explained(book, book) }
  claim every order in orders { order.obstacle != :region_cap }
  claim has_no_overtaking(orders)

  // Nobody can stall a round with orders that wait: after its first turn, each one moves a block.
  claim take_turn.calls.size <= orders.size + orders.sum(order => order.accepted)

  var queue = Queue.new(orders.size)
  while queue.pop(book) is some(next) {
    // A try either moves a block, or leaves one order fewer that's ready.
    decreases (blocks_left(orders), queue.ready_count(book))

    // Only what's held and what's accepted change.
    invariant book.has_terms_of(old book)
      and orders.size == old orders.size
      and every at, order in orders { order.is_same_bid((old orders)[at]) }

    // No step leaves a wanted block unsold.
    invariant every at, region in book.regions {
      book.demand[at] >= min((old book.demand)[at], region.supply)
    }

    // Nor does a later step undo that for a region that a block has left.
    invariant every order in orders { order.leaves_none_unsold(book) }

    // The book has changed by just what's been accepted so far.
    invariant every bidder, account in book.accounts {
      every at, held in account.held {
        held == (old book.accounts)[bidder].held[at] + net_change(orders, bidder, at)
      }
    }

    // Nothing but demand ever stops a switch, so no later order can slip past it.
    invariant orders_have_room(orders, book) and has_no_overtaking(orders)

    // Obstacles are only named once nothing more can move.
    invariant every order in orders { order.obstacle is none }

    // The queue knows which orders can move, so none is tried in vain or forgotten.
    invariant queue.order_count == orders.size and queue.is_current(book)
    invariant every at, order in orders { order.is_accounted_for(at, queue, book) }
    invariant take_turn.calls.size + blocks_left(orders)
      <= queue.needs.size + blocks_left(old orders)

    proof need_is_all(orders, book)
    take_turn(edit orders, next, edit book, edit queue)
  }

  proof need_is_all(orders, book)
  for edit order in orders {
    if order.accepted < order.blocks { order.obstacle = book.obstacle(order.move) }
  }
}

// Accepts as much of the next order as can move, and makes the rest wait.
fn take_turn(edit orders: List<Order>, next: Size, edit book: Book, edit queue: Queue) {
  // No order goes ahead of an earlier one that can move.
  proved require next < orders.size and every earlier in orders[..next] { earlier.is_at_rest(book) }
  proved require queue.is_current(book) and next < queue.needs.size and queue.needs[next] is none
  proved require orders_have_room(orders, book) and has_no_overtaking(orders)
  claim orders_have_room(orders, book) and has_no_overtaking(orders)
  claim orders[next].is_at_rest(book) and orders[next].is_accounted_for(next, queue, book)
  claim queue.is_current(book) and queue.order_count == old queue.order_count
  claim every other: Int { other == next or queue.treats_alike(other, old queue) }
  claim blocks_left(orders) < blocks_left(old orders)
    or (blocks_left(orders) == blocks_left(old orders)
      and queue.ready_count(book) == (old queue).ready_count(old book))
  claim (old orders)[next].is_at_rest(old book) or blocks_left(orders) < blocks_left(old orders)
  claim queue.needs.size == old queue.needs.size

  proof need_is_all(orders, book)
  prove every earlier in orders[..next] {
    if earlier.is_kept_in() { not book.supply_allows(earlier.move, 1) }
  }

  edit order = orders[next]
  blocks = book.movable(order.move, order.blocks - order.accepted)
  if blocks > 0 {
    book.apply(order.move, blocks)
    order.accepted += blocks
    queue.review_after(order.move, book)
  }

  proof if blocks > 0 {
    room_is_kept(old orders, old book, next, blocks, orders, book)
  }

  proof need_is_all(orders, book)
  if order.accepted < order.blocks { queue.wait(next, order.move.need(book.regions)) }
}

spec fn blocks_left(orders: [Order]) -> Int { orders.sum(order => order.blocks - order.accepted) }

// It's accepted in full, or can't move one more block.
spec fn Order.is_at_rest(self, book: Book) -> Bool {
  @accepted == @blocks or not book.allows(@move, 1)
}

// Once an order has been tried, it waits for what it needs just as long as it's unfinished.
spec fn Order.is_accounted_for(self, at: Int, queue: Queue, book: Book) -> Bool {
  need = queue.need_of(at) else return @accepted == @blocks or queue.is_untried(at)
  @accepted < @blocks and @move.has_need(need, book.regions)
}

// An order is either accepted in full, or names the limit that one more block would break.
// Eligibility is taken from `before`, since it only shrinks once the round's orders are done.
pub spec fn Order.is_explained(self, book: Book, before: Book) -> Bool {
  if @accepted == @blocks { return @obstacle is none }

  account = before.accounts.get(@move.bidder) else return false
  @obstacle is not none and @obstacle == book.first_broken(@move, account.eligibility)
}

pub spec fn Order.is_same_bid(self, other: Order) -> Bool {
  @move == other.move
    and @blocks == other.blocks
    and @price == other.price
    and @is_implied == other.is_implied
}

// No block leaves a region while an earlier reduction or switch there is still waiting.
pub spec fn has_no_overtaking(orders: [Order]) -> Bool {
  every later in 0..orders.size {
    every earlier in 0..later {
      if orders[earlier].is_kept_in() and orders[earlier].move.from == orders[later].move.from {
        orders[later].accepted == 0
      }
    }
  }
}

// Each region's price after processing. It's the clock price if demand still exceeds supply.
// Otherwise the clock stopped at the last departure, or never left the start if there was none.
internal fn posted_prices(book: Book, orders: [Order], ranges: [PriceRange]) -> List<Price> {
  proved require ranges.size == book.regions.size
  proved require every order in orders { order.is_priced_in(ranges) }
  claim result.size == ranges.size
  claim every at, range in ranges { range.start <= result[at] <= range.clock }
  claim every at, region in book.regions {
    if book.demand[at] > region.supply {
      result[at] == ranges[at].clock
    } else {
      is_stopping_price(result[at], at, orders, ranges[at].start)
    }
  }

  var prices = current_prices(ranges)
  for done, order in orders {
    invariant every at, range in ranges {
      range.start <= prices[at] <= range.clock
        and is_stopping_price(prices[at], at, orders[..done], range.start)
    }

    if order.accepted > 0 and order.move.from is some(from) and order.price is some(price) {
      prices[from] = max(prices[from], price)
    }
  }

  for at, range in ranges {
    if book.excess(at) > 0 { prices[at] = range.clock }
  }

  prices
}

// The highest price at which a block left the region, or `start` if none did.
pub spec fn is_stopping_price(price: Int, region: Int, orders: [Order], start: Int) -> Bool {
  (every order in orders {
    if order.has_left(region) { (order.price else 0) <= price }
  })
    and (price == start
      or any order in orders { order.has_left(region) and (order.price else 0) == price })
}

pub spec fn Order.has_left(self, region: Int) -> Bool {
  @accepted > 0 and @move.from is some(from) and from == region
}

// Whether the price is at most that of a block that's kept in, and at least that of one that left.
pub spec fn Order.is_fairly_priced(self, prices: [Price]) -> Bool {
  from = @move.from else return true
  posted = prices.get(from) else return false
  asked = @price else return false
  (if @is_kept_in() { posted <= asked }) and (if @accepted > 0 { posted >= asked })
}
