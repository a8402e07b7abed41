type Place = Int where 0 <= it < 11
type Amount = Int where 1 <= it <= 4

test "a line agrees with a plain list" (changes: List<(Place, Amount?)>) {
  var line = Line.new(0, 11), amounts = List<Amount?>.filled(11, none)
  for (order, amount) in changes {
    line.set(order, amount)
    amounts[order] = amount
    for spare in 0..=4 {
      expect line.first_within(spare)
        == amounts.find_where(it => it is some(needed) and needed <= spare)
    }
  }
}
