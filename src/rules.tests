import ./helpers { rules_for }

const north = Region { name: "north", supply: 2, points: 3, opening_price: 100 }
const ann = Bidder { name: "ann", eligibility: 6 }

test "names have to differ" {
  rules_for([north], [ann]).validate()
  expect rules_for([north, north], [ann]).validate() fails RulesError.repeated_region("north")
  expect rules_for([north], [ann, ann]).validate() fails RulesError.repeated_bidder("ann")
}

test "the first region with more than 10,000 blocks is refused, even if a total is too large too" {
  full = Region { ..north, supply: 10_000 }
  rules_for([full], [ann]).validate()

  supply = each(10_001, Int.max_value())
  over = ["south", "east"].map(name => Region { ..north, name, supply })
  expect rules_for([full] + over, [ann]).validate() fails RulesError.too_many_blocks("south")
}

test "totals have to fit in an Int" {
  half = Int.max_value() / 2
  rules_for([Region { ..north, points: half, opening_price: half }], [ann]).validate()
  expect rules_for([Region { ..north, points: half + 1 }], [ann])
    .validate() fails RulesError.too_many_points
  expect rules_for([north], [ann, Bidder { name: "bo", eligibility: Int.max_value() }])
    .validate() fails RulesError.too_many_points
  expect rules_for([Region { ..north, opening_price: half + 1 }], [ann])
    .validate() fails RulesError.prices_too_high
}
