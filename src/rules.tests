import ./helpers { rules_for }

const north = Region { name: "north", supply: 2, points: 3, opening_price: 100 }
const ann = Bidder { name: "ann", eligibility: 6 }

test "names have to differ" {
  rules_for([north], [ann]).validate()
  expect rules_for([north, north], [ann]).validate() fails RulesError.repeated_region("north")
  expect rules_for([north], [ann, ann]).validate() fails RulesError.repeated_bidder("ann")
}

test "the first region with more than 10,000 blocks is refused, even if a total is too large too" {
  full = Region { ..north, supply: 10_000 }
  rules_for([full], [ann]).validate()

  supply = each(10_001, Int.max_value())
  over = ["south", "east"].map(name => Region { ..north, name, supply })
  expect rules_for([full] + over, [ann]).validate() fails RulesError.too_many_blocks("south")
}

test "totals have to fit in an Int" {
  half = Int.max_value() / 2
  rules_for([Region { ..north, points: half, opening_price: half }], [ann]).validate()
  expect rules_for([Region { ..north, points: half + 1 }], [ann])
    .validate() fails RulesError.too_many_points
  expect rules_for([north], [ann, Bidder { name: "bo", eligibility: Int.max_value() }])
    .validate() fails RulesError.too_many_points
  expect rules_for([Region { ..north, opening_price: half + 1 }], [ann])
    .validate() fails RulesError.prices_too_high
}

test "the clock price is rounded up" {
  expect clock_price(100, 10, 1) == 110
  expect clock_price(101, 10, 1) == 112
  expect clock_price(1, 1, 1) == 2
  expect clock_price(Int.max_value(), 1, 1) is none
}

test "the clock price then goes to the nearest step, and halfway rounds up" {
  expect clock_price(1230, 10, 50) == 1350
  expect clock_price(430, 10, 25) == 475
  expect clock_price(1000, 15, 100) == 1200
  expect clock_price(1020, 10, 5) == 1120
  expect clock_price(1030, 10, 5) == 1135

  // 1,148.85 is nearer to 1,148, but it's made a whole 1,149 first.
  expect clock_price(999, 15, 2) == 1150
}

test "a step never keeps the clock price at the start price, or takes it lower" {
  expect clock_price(each(100, 120, 135), 10, 100) == 200
  expect clock_price(each(1, 10, 99), 10, 100) == 100

  // Any rise will do, however small.
  expect clock_price(199, 10, 100) == 200
}

test "it's the rounded clock price that has to fit in an Int" {
  quintillion = 1_000_000_000_000_000_000
  expect clock_price(4 * quintillion, 135, 1) is none
  expect clock_price(4 * quintillion, 135, quintillion) == 9 * quintillion
  expect clock_price(4 * quintillion, 125, 1) == 9 * quintillion
  expect clock_price(4 * quintillion, 125, 2 * quintillion) is none

  largest = Int.max_value()
  expect clock_price(1, 1, largest) == largest
  expect clock_price(largest, each(1, largest), each(2, largest)) is none
}

test "eligibility shrinks below the required activity, and is rounded down" {
  expect next_eligibility(10, 10, 80) == 10
  expect next_eligibility(10, 8, 80) == 10
  expect next_eligibility(10, 7, 80) == 8
  expect next_eligibility(4, 3, 80) == 3
  expect next_eligibility(10, 0, 80) == 0
}
