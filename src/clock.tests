test "the clock price is rounded up" {
  expect clock_price(100, 10, 1) == 110
  expect clock_price(101, 10, 1) == 112
  expect clock_price(1, 1, 1) == 2
  expect Price.of(clock_price(Int.max_value(), 1, 1)) is none
}

test "the clock price then goes to the nearest step, and halfway rounds up" {
  expect clock_price(1230, 10, 50) == 1350
  expect clock_price(430, 10, 25) == 475
  expect clock_price(1000, 15, 100) == 1200
  expect clock_price(1020, 10, 5) == 1120
  expect clock_price(1030, 10, 5) == 1135

  // 1,148.85 is nearer to 1,148, but it's made a whole 1,149 first.
  expect clock_price(999, 15, 2) == 1150
}

test "a step never keeps the clock price at the start price, or takes it lower" {
  expect clock_price(each(100, 120, 135), 10, 100) == 200
  expect clock_price(each(1, 10, 99), 10, 100) == 100

  // Any rise will do, however small.
  expect clock_price(199, 10, 100) == 200
}

test "it's the rounded clock price that has to fit in an Int" {
  quintillion = 1_000_000_000_000_000_000
  expect Price.of(clock_price(4 * quintillion, 135, 1)) is none
  expect clock_price(4 * quintillion, 135, quintillion) == 9 * quintillion
  expect clock_price(4 * quintillion, 125, 1) == 9 * quintillion
  expect Price.of(clock_price(4 * quintillion, 125, 2 * quintillion)) is none

  largest = Int.max_value()
  expect clock_price(1, 1, largest) == largest
  expect Price.of(clock_price(largest, each(1, largest), each(2, largest))) is none
}
