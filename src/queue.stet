// Says which order to try next. An order that's stopped waits until something happens that could
// make room for it, so a large round doesn't retry every order after every change. An order is
// known by its position in price order.

pub type Queue {
  due: Heap<Size>,
  by_region: List<List<Size>>,  // Orders that need more demand in a region.
  by_bidder: List<List<Size>>,  // Orders that need a change in their bidder's holdings.
}
  claim is_heap(@due.items(), is_earlier)

fn is_earlier(a: Size, b: Size) -> Bool { a < b }

// Every order is due at first.
pub fn Queue.new(order_count: Size, region_count: Size, bidder_count: Size) -> Queue {
  claim every order in 0..order_count { result.is_due(order) }

  positions: List<Size> = List.filled_by(order_count, at => at)
  Queue {
    due: Heap.of(positions, is_earlier),
    by_region: List.filled(region_count, List<Size>()),
    by_bidder: List.filled(bidder_count, List<Size>()),
  }
}

// Removes the earliest order that's due.
pub fn Queue.pop(edit self) -> Size? {
  claim @by_region == old @by_region and @by_bidder == old @by_bidder
  claim if result is not none { @due_count() == (old self).due_count() - 1 }
  claim every order: Int {
    if (old self).is_due(order) {
      result is some(next) and (order == next or (order > next and @is_due(order)))
    }
  }

  @due.pop(is_earlier)
}

pub fn Queue.wait_for_region(edit self, order: Size, region: Size) {
  claim @keeps_all_of(old self) and @waits_for_region(order, region)

  @by_region[region].push(order)
}

pub fn Queue.wait_for_bidder(edit self, order: Size, bidder: Size) {
  claim @keeps_all_of(old self) and @waits_for_bidder(order, bidder)

  @by_bidder[bidder].push(order)
}

pub fn Queue.wake_region(edit self, region: Size) {
  claim @keeps_all_of(old self)
  claim every order: Int {
    if (old self).waits_for_region(order, region) { @is_due(order) }
  }

  push_all(edit @due, replace(edit @by_region[region], []))
}

pub fn Queue.wake_bidder(edit self, bidder: Size) {
  claim @keeps_all_of(old self)
  claim every order: Int {
    if (old self).waits_for_bidder(order, bidder) { @is_due(order) }
  }

  push_all(edit @due, replace(edit @by_bidder[bidder], []))
}

fn push_all(edit due: Heap<Size>, orders: [Size]) {
  proved require is_heap(due.items(), is_earlier)
  claim is_heap(due.items(), is_earlier)
  claim every order: Int {
    if holds((old due).items(), order) or holds(orders, order) { holds(due.items(), order) }
  }

  for woken in orders { due.push(woken, is_earlier) }
}

spec fn holds(orders: [Size], order: Int) -> Bool {
  any each in orders { each == order }
}

pub spec fn Queue.due_count(self) -> Int { @due.items().size }

pub spec fn Queue.is_due(self, order: Int) -> Bool { holds(@due.items(), order) }

pub spec fn Queue.waits_for_region(self, order: Int, region: Int) -> Bool {
  0 <= region < @by_region.size and holds(@by_region[region], order)
}

pub spec fn Queue.waits_for_bidder(self, order: Int, bidder: Int) -> Bool {
  0 <= bidder < @by_bidder.size and holds(@by_bidder[bidder], order)
}

// No order is forgotten: each one is where it was, or has become due.
pub spec fn Queue.keeps_all_of(self, before: Queue) -> Bool {
  every order: Int {
    @is_due(order)
      or (not before.is_due(order) and every at: Int {
        (if before.waits_for_region(order, at) { @waits_for_region(order, at) })
          and (if before.waits_for_bidder(order, at) { @waits_for_bidder(order, at) })
      })
  }
}
