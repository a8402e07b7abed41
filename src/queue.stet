// Says which order to try next. An order that's stopped waits in the line for what it lacks, and
// only the first one there that has enough is due. So a little more of it doesn't make a whole
// line try again. An order is known by its position in price order.
import ./book { Book, Move, Need, Stock }
import ./line { Line }

pub type Queue {
  pub readonly order_count: Size,
  pub readonly needs: List<Need?> = [],  // What each order that has been tried is waiting for.
  lines: Map<Stock, Line> = Map(),
  due: Line,  // The orders that were first in their lines. Each is here with an amount of 1.
}
  claim @needs.size <= @order_count and @due.start == 0 and @due.end == @order_count
  claim every _, line in @lines { line.start == 0 and line.end == @order_count }
  claim every order: Int { (@due.amount_for(order) else 1) == 1 }

  // The lines are an index of `needs`.
  claim every stock: Stock {
    every order: Int {
      amount_in_line(@lines, stock, order) == amount_needed(@needs, stock, order)
    }
  }

pub fn Queue.new(order_count: Size) -> Queue {
  claim result.order_count == order_count and result.needs.is_empty()

  Queue { order_count, due: Line.new(0, order_count) }
}

// Removes the earliest order that has what it was waiting for, or else has never been tried.
pub fn Queue.pop(edit self, book: Book) -> Size? {
  proved require @is_current(book)
  claim @is_current(book) and @order_count == old @order_count
  claim if result is not none { @ready_count(book) < (old self).ready_count(book) }
  claim every order: Int {
    if (old self).is_ready(order, book) { result is some(next) and next <= order }
  }

  claim if result is some(next) { next < @needs.size and @needs[next] is none }
  claim if result is some(next) { (old self).is_ready(next, book) }
  claim @needs.size
    == old @needs.size + if result is some(next) and (old self).is_untried(next) { 1 } else { 0 }
  claim every order: Int { result == order or @treats_alike(order, old self) }

  spec var passed = 0
  while @due.first_within(1) is some(order) {
    decreases @order_count - passed
    invariant every each: Int {
      if @due.amount_for(each) is not none { each >= passed }
    }

    invariant @needs == old @needs and @order_count == old @order_count and @is_current(book)

    @due.set(order, none)
    spec passed = order + 1
    if @needs[order] is some(need) and need.amount <= book.spare(need.stock) {
      @needs[order] = none
      @lines[need.stock].set(order, none)
      @review(need.stock, book)
      return order
    }
  }

  if @needs.size == @order_count { return none }
  @needs.push(none)
  @needs.size - 1
}

// Puts an order that was just tried in the line for what it lacks.
pub fn Queue.wait(edit self, order: Size, need: Need) {
  proved require order < @needs.size and @needs[order] is none
  claim @order_count == old @order_count and @need_of(order) == need and not @is_untried(order)
  claim every other: Int { other == order or @treats_alike(other, old self) }
  claim every book: Book {
    if (old self).is_current(book) and not book.meets(need) {
      @is_current(book) and @ready_count(book) == (old self).ready_count(book)
    }
  }

  @needs[order] = need
  @lines.get_or_insert(need.stock, Line.new(0, @order_count)).set(order, need.amount)
}

// Looks again at each line whose stock this move has changed.
pub fn Queue.review_after(edit self, move: Move, book: Book) {
  claim @needs == old @needs and @order_count == old @order_count
  claim every stock: Stock {
    spare = book.spare_of(stock)
    if move.touches(stock) or (old self).is_current_for(stock, spare) {
      @is_current_for(stock, spare)
    }
  }

  @review(:points_under_cap(move.bidder), book)
  if move.from is some(from) { @review(:excess(from), book) }
  if move.to is some(to) { @review(:excess(to), book) }
}

fn Queue.review(edit self, stock: Stock, book: Book) {
  claim @needs == old @needs and @order_count == old @order_count
  claim @is_current_for(stock, book.spare_of(stock))
  claim every order: Int {
    if (old @due).amount_for(order) is not none { @due.amount_for(order) is not none }
  }

  line = @lines.get(stock) else return
  if line.first_within(book.spare(stock)) is some(order) { @due.set(order, 1) }
}

spec fn amount_in_line(lines: Map<Stock, Line>, stock: Stock, order: Int) -> Int? {
  (try lines.get(stock)).amount_for(order)
}

spec fn amount_needed(needs: [Need?], stock: Stock, order: Int) -> Int? {
  if 0 <= order < needs.size and needs[order] is some(need) and need.stock == stock {
    need.amount
  } else {
    none
  }
}

pub spec fn Queue.need_of(self, order: Int) -> Need? {
  if 0 <= order < @needs.size { @needs[order] } else { none }
}

pub spec fn Queue.is_untried(self, order: Int) -> Bool { @needs.size <= order < @order_count }

pub spec fn Queue.treats_alike(self, order: Int, other: Queue) -> Bool {
  @need_of(order) == other.need_of(order) and @is_untried(order) == other.is_untried(order)
}

pub spec fn Queue.ready_count(self, book: Book) -> Int {
  @order_count - @needs.size + @needs.count(each => each is some(need) and book.meets(need))
}

// An order is ready if it has never been tried, or has what it was waiting for.
pub spec fn Queue.is_ready(self, order: Int, book: Book) -> Bool {
  @is_untried(order) or (@need_of(order) is some(need) and book.meets(need))
}

// In every line, the first order that has enough is due.
pub spec fn Queue.is_current(self, book: Book) -> Bool {
  every stock: Stock { @is_current_for(stock, book.spare_of(stock)) }
}

pub spec fn Queue.is_current_for(self, stock: Stock, spare: Int) -> Bool {
  first = @needs.find_where(
    each => each is some(need) and need.stock == stock and need.amount <= spare
  ) else return true
  @due.amount_for(first) is not none
}
