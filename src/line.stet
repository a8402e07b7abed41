// The orders that wait for one thing, each with the amount of it that it needs. An order is known
// by its position in price order. Finding the first one that an amount is enough for takes
// logarithmic time, however many before it need more.
import ./rules { Positive }

// It has places for the orders in start..end, and is split in half where several of them wait.
pub type Line { pub readonly start: Size, pub readonly end: Size, shape: Shape }
  claim if @shape is :one(order, _) { @start <= order < @end }
  claim if @shape is :split(least, early, late) {
    @start == early.start < early.end == late.start
      and late.start < late.end == @end
      and least == lesser(early.least(), late.least())
  }

type Shape =
  | empty
  | one(order: Size, amount: Positive)
  | split(least: Positive?, early: Line, late: Line)

pub fn Line.new(start: Size, end: Size) -> Line {
  claim result.start == start and result.end == end
  claim every order: Int { result.amount_for(order) is none }

  Line { start, end, shape: :empty }
}

// What an order needs, or none if it isn't waiting here.
pub spec fn Line.amount_for(self, order: Int) -> Positive? {
  claim if result is some(amount) {
    @start <= order < @end and @least() is some(least) and least <= amount
  }

  match @shape {
    :empty => none
    :one(only, amount) => if order == only { amount } else { none }
    :split(_, early, late) => if order < late.start {
      early.amount_for(order)
    } else {
      late.amount_for(order)
    }
  }
}

// The smallest amount that any order needs.
fn Line.least(self) -> Positive? {
  match @shape {
    :empty => none
    :one(_, amount) => amount
    :split(least, _, _) => least
  }
}

fn lesser(a: Positive?, b: Positive?) -> Positive? {
  if a is some(first) and b is some(second) { min(first, second) } else { a else b }
}

// Makes an order wait for an amount, or takes it out of the line if that's none.
pub fn Line.set(edit self, order: Size, amount: Positive?) {
  require @start <= order < @end
  decreases @end - @start
  claim terminates
  claim @start == old @start and @end == old @end
  claim every each: Int {
    @amount_for(each) == if each == order { amount } else { (old self).amount_for(each) }
  }

  if @shape is :one(other, its) and other != order { @split_for(other, its) }
  if edit @shape is :split(least, early, late) {
    if order < late.start { early.set(order, amount) } else { late.set(order, amount) }
    least = lesser(early.least(), late.least())
  } else {
    @shape = if amount is some(needed) { :one(order, needed) } else { :empty }
  }
}

// Splits a line that has only this order in it.
fn Line.split_for(edit self, order: Size, amount: Positive) {
  proved require @shape == :one(order, amount) and @end - @start >= 2
  claim @start == old @start and @end == old @end and @shape is :split(_, _, _)
  claim every each: Int { @amount_for(each) == (old self).amount_for(each) }

  middle = (@start + @end) / 2
  early = Line { start: @start, end: middle, shape: if order < middle { @shape } else { :empty } }
  late = Line { start: middle, end: @end, shape: if order < middle { :empty } else { @shape } }
  @shape = :split(amount, early, late)
}

// The first order that needs no more than is spare.
pub fn Line.first_within(self, spare: Int) -> Size? {
  decreases @end - @start
  claim terminates
  claim if result is some(first) { @amount_for(first) is some(amount) and amount <= spare }
  claim every order: Int {
    if @amount_for(order) is some(amount) and amount <= spare {
      result is some(first) and first <= order
    }
  }

  if (try @least()) > spare { return none }
  match @shape {
    :empty => none
    :one(order, _) => order
    :split(_, early, late) => early.first_within(spare) else late.first_within(spare)
  }
}
