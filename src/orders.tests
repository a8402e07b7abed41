import ./rules { Bidder, Region }

const north = 0
const south = 1
const ann = 0
const bo = 1
const cy = 2
const ranges = [PriceRange { start: 100, clock: 110 }, PriceRange { start: 1000, clock: 1100 }]

fn add(bidder: Size, to: Size, blocks: Positive) -> Order {
  Order { move: Move { bidder, from: none, to }, blocks, price: none }
}

fn leave(bidder: Size, from: Size, blocks: Positive, price: Price, to: Size? = none) -> Order {
  Order { move: Move { bidder, from, to }, blocks, price }
}

// Both regions have 2 blocks of 1 point, and each bidder has 2 points.
fn book_holding(take additions: List<Order>) -> Book {
  require additions.all(order => order.accepted == 0 and order.obstacle is none)
  require additions.all(order => order.move.from is none and order.move.bidder <= cy)

  var book = Book.new(
    ["north", "south"].map(name => Region { name, supply: 2, points: 1, opening_price: 1 }),
    ["ann", "bo", "cy"].map(name => Bidder { name, eligibility: 2 }),
  )

  process(edit book, edit additions)
  book
}

test "orders are sorted by how far along their range they are, and ties keep their order" {
  var orders: List<Order> = [
    leave(ann, north, 1, 106),
    leave(bo, south, 1, 1050),
    leave(cy, north, 1, 105),
    leave(bo, north, 1, 100),
    add(ann, south, 1),
  ]

  sort_by_price(edit orders, ranges)
  expect orders.map(order => order.price) == [100, none, 1050, 105, 106]
}

test "the price stops at the reduction that clears the excess" {
  var book = book_holding([add(ann, north, 2), add(bo, north, 1)])
  var orders: List<Order> = [leave(ann, north, 2, 103), leave(bo, north, 1, 107)]
  process(edit book, edit orders)
  expect orders.map(order => (order.accepted, order.obstacle)) == [(1, :supply), (0, :supply)]
  expect posted_prices(book, orders, ranges) == [103, 1000]
}

test "the price reaches the clock while there's excess" {
  var book = book_holding([add(ann, north, 2), add(bo, north, 2)])
  var orders: List<Order> = [leave(ann, north, 1, 103)]
  process(edit book, edit orders)
  expect posted_prices(book, orders, ranges) == [110, 1000]
}

test "a switch lets a waiting reduction through, ahead of a later one" {
  var book =
    book_holding([add(ann, north, 1), add(bo, north, 1), add(cy, south, 2), add(bo, south, 1)])
  var orders: List<Order> = [
    leave(ann, north, 1, 101),
    leave(cy, south, 1, 1050, to: north),
    leave(bo, north, 1, 109),
  ]

  process(edit book, edit orders)
  expect orders.map(order => order.accepted) == [1, 1, 0]
  expect posted_prices(book, orders, ranges) == [101, 1050]
}

test "an addition waits for the points that a reduction frees" {
  var book = book_holding([add(ann, north, 2), add(bo, north, 1)])
  var orders: List<Order> = [add(ann, south, 2), leave(ann, north, 2, 105)]
  process(edit book, edit orders)
  expect orders.map(order => (order.accepted, order.obstacle)) == [(1, :eligibility), (1, :supply)]
}
