// Why the sort's comparison is a valid order, and what follows from sorting by it.
part of orders

proof fn is_valid_order(orders: [Order], ranges: [PriceRange]) {
  require every order in orders { order.is_priced_in(ranges) }
  claim is_strict_weak_order(orders, (a, b) => a.is_before(b, ranges))
  claim is_strict_weak_order(orders, (a, b) => is_sooner(a, b, ranges))
  claim every a in orders {
    every b in orders { a.is_before(b, ranges) == is_sooner(a, b, ranges) }
  }
}

proof fn follows_from_stable_sort(orders: [Order], unsorted: [Order], ranges: [PriceRange]) {
  require every order in orders { order.is_priced_in(ranges) }
  require orders.sorted((a, b) => is_sooner(a, b, ranges))
  require keeps_ties(orders, unsorted, (a, b) => is_sooner(a, b, ranges))
  claim is_in_price_order(orders) and is_stably_sorted(orders, unsorted, ranges)

  prove every later in 0..orders.size {
    every earlier in 0..later {
      may_precede(orders[earlier], orders[later], unsorted, ranges)
        and is_no_dearer(orders[earlier], orders[later])
    }
  } by {
    tied_items_kept_order(orders, unsorted, earlier, later, (a, b) => is_sooner(a, b, ranges))
    follows_price(orders[earlier], orders[later], ranges)
  }
}

proof fn follows_price(a: Order, b: Order, ranges: [PriceRange]) {
  require a.is_priced_in(ranges), b.is_priced_in(ranges), not is_sooner(b, a, ranges)
  claim is_no_dearer(a, b)
}
