// Why an order that has room in its bidder's account as a round begins keeps it all round, and
// why the prices that follow are fair.
part of orders

// Whatever an accepted block takes from an account, it no longer has to take.
proof fn room_is_kept(
  orders: [Order],
  book: Book,
  at: Int,
  blocks: Int,
  later_orders: [Order],
  later_book: Book,
) {
  require 0 <= at < orders.size, blocks > 0, orders_have_room(orders, book)
  require later_orders.size == orders.size,
    later_orders == orders.with_item_at(at, later_orders[at])
  require later_orders[at].is_same_bid(orders[at])
  require later_orders[at].accepted == orders[at].accepted + blocks
  require later_book.has_terms_of(book)
  require every bidder, account in later_book.accounts {
    before = book.accounts[bidder]
    move = orders[at].move
    if bidder == move.bidder {
      account.activity <= before.activity + blocks * move.points_taken(book.regions)
        and every region, held in account.held {
          held == before.held[region] + change_in(region, move, blocks)
        }
    } else {
      account == before
    }
  }

  claim orders_have_room(later_orders, later_book)

  prove every bidder: Int {
    points_to_take(later_orders, bidder, book.regions)
      == points_to_take(orders, bidder, book.regions)
        - if bidder == orders[at].move.bidder {
          blocks * orders[at].move.points_taken(book.regions)
        } else {
          0
        }
  }
}

// Orders that have room can only be held back by what they wait for.
proof fn need_is_all(orders: [Order], book: Book) {
  require orders_have_room(orders, book)
  claim every order in orders {
    if order.accepted < order.blocks { lacks_only_its_need(order.move, book) }
  }
}

// It can take a block just when it has what it needs. So its bidder's caps and points always allow
// a switch, and its region's cap allows any move.
spec fn lacks_only_its_need(move: Move, book: Book) -> Bool {
  (every need: Need {
    if move.has_need(need, book.regions) { book.allows(move, 1) == book.meets(need) }
  })
    and (if move.from is not none and move.to is not none { book.account_allows(move, 1) })
    and book.first_broken(move, book.accounts.get(move.bidder)?.eligibility else 0) != :region_cap
}

pub proof fn room_survives_sorting(orders: [Order], unsorted: [Order], book: Book) {
  require is_permutation(orders, unsorted), orders_have_room(unsorted, book)
  claim orders_have_room(orders, book)
}

pub proof fn prices_are_fair(book: Book, orders: [Order], ranges: [PriceRange], prices: [Price]) {
  require ranges.size == book.regions.size, prices.size == ranges.size
  require is_in_price_order(orders), has_no_overtaking(orders)
  require every order in orders { order.is_priced_in(ranges) }
  require every order in orders {
    if order.is_kept_in() { not book.supply_allows(order.move, 1) }
  }

  require every at, region in book.regions {
    if book.demand[at] > region.supply {
      prices[at] == ranges[at].clock
    } else {
      is_stopping_price(prices[at], at, orders, ranges[at].start)
    }
  }

  claim every order in orders { order.is_fairly_priced(prices) }
}
