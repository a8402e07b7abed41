// Why the checks on a bidder's bids, which go by position and one bid at a time, agree with
// `are_valid`, which goes by name and takes the bids all together.
part of bids

spec fn is_among(order: Order, regions: [Region]) -> Bool {
  (if order.move.from is some(from) { from < regions.size })
    and if order.move.to is some(to) { to < regions.size }
}

spec fn sent_into(orders: [Order], region: Int) -> Int {
  orders.sum(order => if order.move.to is some(to) and to == region { order.blocks } else { 0 })
}

spec fn sent_out_of(orders: [Order], region: Int) -> Int {
  orders.sum(order => if order.move.from is some(from) and from == region {
    order.blocks
  } else {
    0
  })
}

// Later orders can only add to a total, so one that's too large partway through stays too large.
proof fn totals_grow(orders: [Order], done: Int, region: Int) {
  require 0 <= done < orders.size
  claim 0 <= sent_into(orders[..done], region)
    and sent_into(orders[..done + 1], region) <= sent_into(orders, region)
  claim 0 <= sent_out_of(orders[..done], region)
    and sent_out_of(orders[..done + 1], region) <= sent_out_of(orders, region)
}

proof fn goes_both_ways(requests: [Request], at: Int, name: Text) {
  require 0 <= at < requests.size, requests[at].from == name, requests[at].to == name
  require every request in requests { request.blocks > 0 }
  claim asked_into(requests, name) > 0 and asked_out_of(requests, name) > 0
}

// No two regions share a name, so a region's totals are the same by its name as by its position.
proof fn counts_by_name(orders: [Order], regions: [Region]) {
  require regions.all_distinct(region => region.name)
  require every order in orders { is_among(order, regions) }
  claim every at, region in regions {
    asked_into(requests_in(orders, regions), region.name) == sent_into(orders, at)
      and asked_out_of(requests_in(orders, regions), region.name) == sent_out_of(orders, at)
  }
}
