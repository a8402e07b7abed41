// Why the checks on a bidder's bids, which go by position and one bid at a time, agree with
// `are_valid`, which goes by name and takes the bids all together.
part of bids

spec fn is_among(order: Order, regions: [Region]) -> Bool {
  (if order.move.from is some(from) { from < regions.size })
    and if order.move.to is some(to) { to < regions.size }
}

spec fn sent_into(orders: [Order], region: Int) -> Int {
  orders.sum(order => if order.move.to is some(to) and to == region { order.blocks } else { 0 })
}

spec fn sent_out_of(orders: [Order], region: Int) -> Int {
  orders.sum(order => if order.move.from is some(from) and from == region {
    order.blocks
  } else {
    0
  })
}

// Later orders can only add to a total, so one that's too large partway through stays too large.
proof fn totals_grow(orders: [Order], done: Int, region: Int) {
  require 0 <= done < orders.size
  claim 0 <= sent_into(orders[..done], region)
    and sent_into(orders[..done + 1], region) <= sent_into(orders, region)
  claim 0 <= sent_out_of(orders[..done], region)
    and sent_out_of(orders[..done + 1], region) <= sent_out_of(orders, region)
}

proof fn goes_both_ways(requests: [Request], at: Int, name: Text) {
  require 0 <= at < requests.size, requests[at].from == name, requests[at].to == name
  require every request in requests { request.blocks > 0 }
  claim asked_into(requests, name) > 0 and asked_out_of(requests, name) > 0
}

// No two regions share a name, so a region's totals are the same by its name as by its position.
proof fn counts_by_name(orders: [Order], regions: [Region]) {
  require regions.all_distinct(region => region.name)
  require every order in orders { is_among(order, regions) }
  claim every at, region in regions {
    asked_into(requests_in(orders, regions), region.name) == sent_into(orders, at)
      and asked_out_of(requests_in(orders, regions), region.name) == sent_out_of(orders, at)
  }
}

spec fn goes_up(order: Order, regions: [Region]) -> Bool {
  order.move.from is not none and order.move.points_taken(regions) > 0
}

spec fn points_needed(orders: [Order], regions: [Region]) -> Int {
  orders.sum(order => order.blocks * order.move.points_taken(regions))
}

spec fn has_spare_points(orders: [Order], account: Account, regions: [Region]) -> Bool {
  if any order in orders { goes_up(order, regions) } {
    points_needed(orders, regions) <= account.eligibility - account.activity
  }
}

proof fn points_by_name(orders: [Order], account: Account, regions: [Region]) {
  require regions.all_distinct(region => region.name)
  require every order in orders { is_among(order, regions) }
  claim has_points_for_switches(requests_in(orders, regions), account, regions)
    == has_spare_points(orders, account, regions)

  prove every region in regions { points_in(region.name, regions) == region.points }
  prove every order in orders {
    is_upward_switch(request_in_order(order, regions), regions) == goes_up(order, regions)
  }

  prove every order in orders {
    points_asked(request_in_order(order, regions), regions)
      == order.blocks * order.move.points_taken(regions)
  }
}

proof fn checks_leave_room(orders: [Order], bidder: Int, account: Account, regions: [Region]) {
  require account.held.size == regions.size, has_spare_points(orders, account, regions)
  require every order in orders {
    is_among(order, regions) and order.move.bidder == bidder and order.accepted == 0
  }

  require every at, region in regions {
    can_change(account.held[at], sent_into(orders, at), sent_out_of(orders, at), region)
  }

  claim every order in orders { has_room(order.move, orders, account, regions) }
}
