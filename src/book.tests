const north = 0
const south = 1
const ann = 0
const bo = 1

// North has 3 blocks of 1 point. South has 4 blocks of 2 points, and a cap of 2.
fn book_for(eligibility: Count, cap: Count? = none) -> Book {
  Book.new(
    [
      Region { name: "north", supply: 3, points: 1, opening_price: 10 },
      Region { name: "south", supply: 4, points: 2, opening_price: 10, cap: 2 },
    ],
    [Bidder { name: "ann", eligibility, cap }, Bidder { name: "bo", eligibility: 9 }],
  )
}

// Moves as many blocks as the book allows, and returns how many that was.
fn Book.move_up_to(edit self, bidder: Size, from: Size?, to: Size?, wanted: Count) -> Count {
  move = Move { bidder, from, to }
  blocks = @movable(move, wanted)
  if blocks > 0 { @apply(move, blocks) }
  blocks
}

test "a reduction stops where demand meets supply" {
  var book = book_for(9)
  expect book.move_up_to(ann, none, north, 3) == 3
  expect book.move_up_to(ann, north, none, 3) == 0
  expect book.move_up_to(bo, none, north, 2) == 2 and book.has_excess()
  expect book.move_up_to(ann, north, none, 3) == 2 and not book.has_excess()
  expect book.demand == [3, 0]
  expect book.obstacle(Move { bidder: ann, from: north, to: none }) == :supply
}

test "an addition stops at the supply, and at a region's cap" {
  var book = book_for(99)
  expect book.move_up_to(ann, none, north, 9) == 3
  expect book.move_up_to(ann, none, south, 9) == 2
  expect book.obstacle(Move { bidder: ann, from: none, to: south }) == :region_cap
}

test "a bidder's cap stops an addition, but not a switch" {
  var book = book_for(99, cap: 2)
  expect book.move_up_to(ann, none, north, 3) == 2
  expect book.obstacle(Move { bidder: ann, from: none, to: south }) == :bidder_cap
  expect book.move_up_to(bo, none, north, 3) == 3
  expect book.move_up_to(ann, north, south, 2) == 2
}

test "a switch moves whole blocks, as far as the points allow" {
  var book = book_for(4)
  expect book.move_up_to(ann, none, north, 3) == 3 and book.move_up_to(bo, none, north, 3) == 3
  expect book.move_up_to(ann, north, south, 2) == 1
  expect book.accounts[ann].held == [2, 1] and book.accounts[ann].activity == 4
  expect book.obstacle(Move { bidder: ann, from: north, to: south }) == :eligibility
}

test "the activity rule shrinks only those who hold back" {
  var book = book_for(4)
  expect book.move_up_to(ann, none, south, 2) == 2 and book.move_up_to(bo, none, north, 2) == 2
  book.apply_activity_rule(50)
  expect book.accounts.map(account => account.eligibility) == [4, 4]
}

test "eligibility shrinks below the required activity, and is rounded down" {
  expect next_eligibility(10, 10, 80) == 10
  expect next_eligibility(10, 8, 80) == 10
  expect next_eligibility(10, 7, 80) == 8
  expect next_eligibility(4, 3, 80) == 3
  expect next_eligibility(10, 0, 80) == 0
}
