import ./rules { Bidder, Region }

test "an order waits until its own stock has enough for it, and then goes first" {
  var book = Book.new(
    ["north", "south"].map(name => Region { name, supply: 2, points: 1, opening_price: 1 }),
    ["ann", "bo"].map(name => Bidder { name, eligibility: 2 }),
  )

  ann_enters = Move { bidder: 0, from: none, to: 0 }
  bo_enters = Move { bidder: 1, from: none, to: 0 }
  ann_leaves = Move { bidder: 0, from: 0, to: none }
  book.apply(ann_enters, 2)

  var queue = Queue.new(6)
  for order, need in [
    Need { stock: :excess(1), amount: 1 },
    Need { stock: :points_under_cap(0), amount: 2 },
    Need { stock: :points_under_cap(0), amount: 1 },
    Need { stock: :excess(0), amount: 1 },
  ] {
    expect queue.pop(book) == order
    queue.wait(order, need)
  }

  expect queue.pop(book) == 4
  for (move, blocks) in [(bo_enters, 2), (ann_leaves, 1)] {
    book.apply(move, blocks)
    queue.review_after(move, book)
  }

  expect List.filled_by(4, _ => queue.pop(book)) == [2, 3, 5, none]
}
