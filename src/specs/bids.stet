// The terms in which claims say what a bid asks for, and which bids are valid. None of this runs,
// and it shares no code with the checks in bids.stet that it judges.
part of bids

// What's asked for, in a form that a bid and an order can share. Regions go by name.
pub spec data Request {
  bidder: Int,
  from: Text?,
  to: Text?,
  blocks: Int,
  price: Int?,
  is_implied: Bool = false,
}

pub spec fn request_in_bid(bid: Bid, bidder: Int) -> Request {
  match bid {
    :add(it) => Request { bidder, from: none, to: it.region, blocks: it.blocks, price: none }
    :reduce(it) => Request { bidder, from: it.region, to: none, blocks: it.blocks, price: it.price }
    :switch(it) => Request { bidder, from: it.from, to: it.to, blocks: it.blocks, price: it.price }
  }
}

pub spec fn request_in_order(order: Order, regions: [Region]) -> Request {
  Request {
    bidder: order.move.bidder,
    from: if order.move.from is some(from) { name_of(regions, from) } else { none },
    to: if order.move.to is some(to) { name_of(regions, to) } else { none },
    blocks: order.blocks,
    price: order.price,
    is_implied: order.is_implied,
  }
}

pub spec fn requests_in(orders: [Order], regions: [Region]) -> [Request] {
  orders.map(order => request_in_order(order, regions))
}

// Silence asks to give up all that's held in each region, at its start price.
pub spec fn requests_in_silence(
  bidder: Int,
  held: [Count],
  regions: [Region],
  ranges: [PriceRange],
) -> [Request] {
  range_list(0, held.size).filter(at => (held.get(at) else 0) > 0).map(at => Request {
    bidder,
    from: name_of(regions, at),
    to: none,
    blocks: held.get(at) else 0,
    price: ranges.get(at)?.start,
    is_implied: true,
  })
}

// A position that has no region gets a name that no region can have.
spec fn name_of(regions: [Region], at: Int) -> Text {
  if 0 <= at < regions.size { regions[at].name } else { "" }
}

// Whether one bidder's requests may be handed in together, by the rules in NOTES.md.
pub spec fn are_valid(
  requests: [Request],
  account: Account,
  regions: [Region],
  ranges: [PriceRange],
) -> Bool {
  wanted = wanted_after(requests, account.held, regions)
  (every request in requests { is_on_offer(request, regions, ranges) })
    and (every at, region in regions {
      can_change(
        account.held.get(at) else 0,
        asked_into(requests, region.name),
        asked_out_of(requests, region.name),
        region,
      )
    })
    and is_under(wanted.sum(), account.cap)
    and range_list(0, regions.size)
        .sum(at => (wanted.get(at) else 0) * (regions.get(at)?.points else 0))
      <= account.eligibility
    and has_points_for_switches(requests, account, regions)
}

// With any upward switch, the spare points cover those switches and the additions together.
spec fn has_points_for_switches(requests: [Request], account: Account, regions: [Region]) -> Bool {
  if any request in requests { is_upward_switch(request, regions) } {
    requests.sum(request => points_asked(request, regions))
      <= account.eligibility - account.activity
  }
}

spec fn is_upward_switch(request: Request, regions: [Region]) -> Bool {
  request.from is not none and points_in(request.to, regions) > points_in(request.from, regions)
}

// The points of an addition, or the extra points of an upward switch.
spec fn points_asked(request: Request, regions: [Region]) -> Int {
  if request.from is none or is_upward_switch(request, regions) {
    request.blocks * (points_in(request.to, regions) - points_in(request.from, regions))
  } else {
    0
  }
}

spec fn points_in(name: Text?, regions: [Region]) -> Int {
  at = regions.find_where(region => region.name == name) else return 0
  regions[at].points
}

// Its regions exist, and its price is in the range of the one that it leaves.
spec fn is_on_offer(request: Request, regions: [Region], ranges: [PriceRange]) -> Bool {
  (if request.to is some(to) {
    any region in regions { region.name == to }
  })
    and if request.from is some(from) {
      any at, range in ranges {
        at < regions.size
          and regions[at].name == from
          and range.start <= (request.price else 0) <= range.clock
      }
    }
}

// Demand in a region moves only one way, and stays between nothing and the region's limits.
spec fn can_change(held: Int, raised: Int, lowered: Int, region: Region) -> Bool {
  (raised == 0 or lowered == 0)
    and lowered <= held
    and held + raised <= region.supply
    and is_under(held + raised, region.cap)
}

pub spec fn asked_into(requests: [Request], region: Text) -> Int {
  requests.sum(request => if request.to == region { request.blocks } else { 0 })
}

pub spec fn asked_out_of(requests: [Request], region: Text) -> Int {
  requests.sum(request => if request.from == region { request.blocks } else { 0 })
}

// What requests ask to change demand in a region by, if it ends the round at this price. A block
// that's given up at just that price may still be kept in.
pub spec fn change_asked(requests: [Request], region: Text, price: Int) -> Int {
  requests.sum(request => request.change_at(region, price))
}

pub spec fn Request.change_at(self, region: Text, price: Int) -> Int {
  if @to == region {
    @blocks
  } else if @from == region and (@price else 0) < price {
    -@blocks
  } else {
    0
  }
}

pub spec fn wanted_after(requests: [Request], held: [Count], regions: [Region]) -> [Int] {
  range_list(0, regions.size).map(at => {
    name = name_of(regions, at)
    (held.get(at) else 0) + asked_into(requests, name) - asked_out_of(requests, name)
  })
}
