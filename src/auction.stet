// A clock auction, from its opening prices to its close. This is the library's front door.
//
// Lists of regions and of bidders are always in the order that the rules give them.
pub module

part outcome, specs/auction, proofs/auction

import random
import ./bids {
  Bid, BidError, Offer, Request, are_valid, change_asked, exit_orders, request_in_bid,
  request_in_order, requests_in, requests_in_silence, to_orders,
}
import ./book { Account, Book, held_in, next_eligibility }
import ./orders {
  Order, PriceRange, current_prices, current_prices_of, has_no_overtaking, has_room, is_sooner,
  is_stably_sorted, is_stopping_price, net_change, points_to_take, posted_prices, prices_are_fair,
  process, room_survives_sorting, sort_by_price, orders_have_room,
}
import ./rules {
  Count, Positive, Price, Region, Rules, RulesError, clock_above, clock_price, total_covers_each,
  total_fits, total_for,
}

// Each bidder's bids for one round, under its name. An empty list keeps a bidder's demand as it is.
// A bidder that's left out asks to drop all of it at the start prices.
pub type RoundBids = Map<Text, List<Bid>>

pub type Auction {
  pub readonly rules: Rules,
  pub readonly book: Book,  // The accepted demand, and the eligibility for the next round.
  pub readonly ranges: List<PriceRange>,  // For the next round. Each starts at the current price.
  pub readonly rounds_played: Count = 0,
  pub readonly is_closed: Bool = false,
}
  claim @book.regions == @rules.regions and @ranges.size == @rules.regions.size
  claim @book.accounts.size == @rules.bidders.size and @rules.has_distinct_names()
  claim every at, bidder in @rules.bidders {
    @book.accounts[at].cap == bidder.cap and @book.accounts[at].eligibility <= bidder.eligibility
  }

  // Bidders may have to take turns a block at a time, so this is what bounds a round's turns.
  claim every region in @rules.regions { region.supply <= 10_000 }

  // After the first round, every clock price that's offered is a rise, to a multiple of its step.
  claim if @rounds_played > 0 and not @is_closed {
    every at, range in @ranges {
      range.start < range.clock and range.clock % @rules.regions[at].price_step == 0
    }
  }

  // An auction only closes once there's a block for everyone who wants one.
  claim if @is_closed {
    every at, region in @rules.regions { @book.demand[at] <= region.supply }
  }

// How things stand after a round.
pub data RoundReport {
  number: Positive,
  draw: List<Size>,     // The bidders, in the order that broke this round's ties.
  orders: List<Order>,  // In price order, each with how much of it was accepted.
  demand: List<Count>,
  prices: List<Price>,
  accounts: List<Account>,
}

pub type RoundError =
  | closed
  | unknown_bidder(Text)
  | bad_bids(bidder: Text, problem: BidError)
  | prices_too_high

pub RoundError is Shown {
  fn text(self) -> Text {
    match self {
      :closed => "the auction has already closed"
      :unknown_bidder(name) => "there's no bidder named {name}"
      :bad_bids(bidder, problem) => "{bidder}: {problem}"
      :prices_too_high =>
        "the next prices of all blocks would add up to more than {Int.max_value()}"
    }
  }
}

// Opens an auction. The first round is at the opening prices.
pub fn Auction.new(take rules: Rules) -> Auction fails RulesError {
  claim succeeds == rules.is_valid()
  claim if succeeds {
    result.rules == rules and result.rounds_played == 0 and not result.is_closed
  }

  claim if succeeds {
    every at, range in result.ranges {
      range.start == range.clock == rules.regions[at].opening_price
    }
  }

  claim if succeeds {
    every at, account in result.book.accounts {
      account.eligibility == rules.bidders[at].eligibility
        and every held in account.held { held == 0 }
    }
  }

  rules.validate()
  Auction {
    rules,
    book: Book.new(rules.regions, rules.bidders),
    ranges: rules.regions.map(region => fixed_at(region.opening_price)),
  }
}

fn fixed_at(price: Price) -> PriceRange { PriceRange { start: price, clock: price } }

// Plays one round. The auction closes if that leaves no region with excess demand.
pub fn Auction.play(edit self, bids: RoundBids) -> RoundReport fails RoundError {
  claim terminates

  // A refused round changes nothing, so it can be corrected and played again.
  claim if fails { identical(self, old self) }
  claim @rules == old @rules
  claim if old @is_closed { fails }
  claim if succeeds {
    @is_described_by(result) and result.number == old @rounds_played + 1
  }

  claim if succeeds {
    @is_closed == every at, region in @rules.regions { @book.demand[at] <= region.supply }
  }

  // Invalid bids are always refused, and valid ones only if prices are about to outgrow an Int.
  claim if succeeds { (old self).is_valid_round(bids) }
  claim if not old @is_closed and (old self).is_valid_round(bids) {
    succeeds or (fails RoundError.prices_too_high and not (old self).next_prices_fit())
  }

  // The report's orders are the bids that were handed in, with none lost, changed or made up.
  claim if succeeds { has_each_once(result.draw, @rules.bidders.size) }
  claim if succeeds {
    is_permutation(
      requests_in(result.orders, @rules.regions),
      (old self).handed_in(bids, result.draw),
    )
  }

  // They're in price order. Ties go by the draw, and then as each bidder listed them.
  claim if succeeds {
    is_in_turn(result.orders, (old self).handed_in(bids, result.draw), @rules.regions, old @ranges)
  }

  // A withdrawal never leaves a wanted block unsold.
  claim every at, region in @rules.regions {
    @book.demand[at] >= min((old @book).demand[at], region.supply)
  }

  claim if succeeds {
    every order in result.orders { order.leaves_none_unsold(@book) }
  }

  // An order is only held back if it can't move one more block, and the report says why.
  claim if succeeds {
    every order in result.orders { order.is_explained(@book, old @book) }
  }

  // Only a lack of excess demand holds back a reduction or a switch.
  claim if succeeds {
    every order in result.orders {
      if order.is_kept_in() { order.obstacle == :supply }
    }
  }

  // A region's cap holds nothing back, since bids that could go past it are refused.
  claim if succeeds {
    every order in result.orders { order.obstacle != :region_cap }
  }

  // Nobody jumps the queue to leave a region.
  claim if succeeds { has_no_overtaking(result.orders) }

  // Eligibility never increases, and it follows the activity rule.
  claim every at, account in @book.accounts {
    account.eligibility <= (old @book).accounts[at].eligibility
  }

  claim if succeeds {
    every at, account in @book.accounts {
      before = (old @book).accounts[at].eligibility
      account.eligibility == next_eligibility(before, account.activity, @rules.activity_percent)
    }
  }

  // Holdings change by just what the report accepts, so a switch adds what it removes.
  claim if succeeds {
    every bidder, account in @book.accounts {
      every at, held in account.held {
        held == (old @book).accounts[bidder].held[at] + net_change(result.orders, bidder, at)
      }
    }
  }

  // A price stays in its range, and reaches the top of it while demand exceeds supply. Otherwise it
  // stops where the last block left.
  claim if succeeds {
    every at, range in old @ranges {
      range.start <= result.prices[at] <= range.clock
        and if result.demand[at] > @rules.regions[at].supply {
          result.prices[at] == range.clock
        } else {
          is_stopping_price(result.prices[at], at, result.orders, range.start)
        }
    }
  }

  claim if succeeds and not @is_closed {
    every at, range in @ranges {
      step = @rules.regions[at].price_step
      range.start < range.clock == clock_above(range.start, @rules.increment_percent, step)
    }
  }

  // Nobody is kept in above the price at which they asked to leave, or let out below it.
  claim if succeeds {
    every order in result.orders { order.is_fairly_priced(result.prices) }
  }

  // Nobody ends up with more in a region than it asked for at the price there.
  claim if succeeds {
    (old self).grants_no_more_than_asked(bids, @book, result.prices)
  }

  if @is_closed { fail RoundError.closed }

  number = @rounds_played + 1
  draw = draw_lots(@rules, number)
  var orders = @collect_orders(bids, draw), book = @book
  spec collected = orders
  sort_by_price(edit orders, @ranges)
  spec sorted = orders
  proof room_survives_sorting(sorted, collected, book)
  process(edit book, edit orders)
  proof keeps_turns(collected, sorted, orders, @rules.regions, @ranges)
  prices = posted_prices(book, orders, @ranges)

  // An order that's kept in leaves no excess demand, and no dearer order has overtaken it.
  proof prices_are_fair(book, orders, @ranges, prices)
  book.apply_activity_rule(@rules.activity_percent)

  proof holdings_follow_bids(self, bids, draw, orders, book, prices)

  is_closed = not book.has_excess()
  proof total_rises_with_prices(@rules, prices, @ranges)
  ranges = if is_closed { prices.map(fixed_at) } else { next_ranges(@rules, prices) }
  self = Auction { rules: @rules, book, ranges, rounds_played: number, is_closed }
  RoundReport { number, draw, orders, demand: @book.demand, prices, accounts: @book.accounts }
}

// A fresh draw for each round keeps any bidder from winning every tie.
fn draw_lots(rules: Rules, round: Positive) -> List<Size> {
  claim has_each_once(result, rules.bidders.size)

  var draw: List<Size> = List.filled_by(rules.bidders.size, at => at)
  var rng = random.stream(rules.seed, round)
  rng.shuffle(edit draw)
  draw
}

// Every bidder's orders, in the order of the draw.
fn Auction.collect_orders(self, bids: RoundBids, draw: [Size]) -> List<Order> {
  proved require has_each_once(draw, @rules.bidders.size)
  claim succeeds == @is_valid_round(bids)
  claim if succeeds {
    identical(requests_in(result, @rules.regions), @handed_in(bids, draw))
  }

  claim if succeeds {
    every order in result { order.is_ready(@ranges) }
  }

  claim if succeeds { orders_have_room(result, @book) }

  names = Set.of(@rules.bidders.map(bidder => bidder.name))
  for name, _ in bids {
    if not names.has(name) { fail RoundError.unknown_bidder(name) }
  }

  var positions = Map<Text, Size>()
  for at, region in @rules.regions { positions[region.name] = at }
  offer = Offer { regions: @rules.regions, ranges: @ranges, positions }

  var orders = List<Order>()
  for done, bidder in draw {
    invariant identical(requests_in(orders, @rules.regions), @handed_in(bids, draw[..done]))
    invariant every earlier in draw[..done] { @has_valid_bids(bids, earlier) }
    invariant every order in orders { draw[..done].has(order.move.bidder) }
    invariant orders_have_room(orders, @book)

    name = @rules.bidders[bidder].name
    account = @book.accounts[bidder]
    own_orders = if bids.get(name) is some(own) {
      to_orders(own, bidder, account, offer) catch problem {
        fail RoundError.bad_bids(name, problem)
      }
    } else {
      exit_orders(bidder, account, offer)
    }

    proof is_drawn_once(draw, done)
    proof bidders_keep_their_room(orders, own_orders, bidder, @book)
    orders.append(own_orders)
  }

  orders
}

// Every region's clock runs, even without excess demand, since a switch may bring it some.
fn next_ranges(rules: Rules, prices: [Price]) -> List<PriceRange> {
  spec clocks = rules.clocks_above(prices)

  proved require prices.size == rules.regions.size
  claim succeeds == (total_for(rules.regions, clocks) <= Int.max_value())
  claim succeeds or fails RoundError.prices_too_high
  claim if succeeds {
    result.size == prices.size
      and every at, range in result { range.start == prices[at] < range.clock == clocks[at] }
  }

  proof total_covers_each(rules.regions, clocks)
  prove every at, region in rules.regions {
    clock_above(prices[at], rules.increment_percent, region.price_step) == clocks[at]
  }

  ranges = List.filled_by(prices.size, at => PriceRange {
    start: prices[at],
    clock: Price.of(clock_price(prices[at], rules.increment_percent, rules.regions[at].price_step))
      else fail RoundError.prices_too_high,
  })

  prove ranges.map(range => range.clock) == clocks

  // This is what keeps the payments within an Int.
  if not total_fits(rules.regions, ranges.map(range => range.clock)) {
    fail RoundError.prices_too_high
  }

  ranges
}
