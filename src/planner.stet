// Works out what a plan bids in one round.
import ./book { Account, holding_limit }
import ./orders { PriceRange }
import ./plans { CheckedPlan }
import ./rules { Count, Positive, Rules, add_increment }

// The most that a bidder could owe after this round. Nothing lowers it, since a reduction may be
// held back. It fits in an Int because the auction keeps all blocks at their clock prices in one.
type Risk { by_region: List<Count>, total: Count }

fn Risk.new(held: [Count], ranges: [PriceRange]) -> Risk {
  by_region: List<Count> = List.filled_by(held.size, at => held[at] * ranges[at].start)
  Risk { by_region, total: by_region.sum() }
}

// What the total would be with one region's risk raised to `amount`.
fn Risk.total_with(self, region: Size, amount: Count) -> Count {
  @total + max(amount - @by_region[region], 0)
}

fn Risk.raise(edit self, region: Size, amount: Count) {
  @total = @total_with(region, amount)
  @by_region[region] = max(@by_region[region], amount)
}

// A block that a plan might choose. Its surplus is its value less its clock price.
data Candidate { region: Size, surplus: Int, points: Positive }

// The higher surplus per point comes first, and then the earlier region.
fn Candidate.is_before(self, other: Candidate) -> Bool {
  own = i128(@surplus) * other.points
  others = i128(other.surplus) * @points
  own > others or (own == others and @region < other.region)
}

// How many blocks a plan wants in each region at the clock prices.
//
// A region's blocks come up first block first, and once one doesn't fit, no later one there can. So
// the heap only holds each region's next block, and the whole list is never built.
fn choose_blocks(
  plan: CheckedPlan,
  account: Account,
  rules: Rules,
  ranges: [PriceRange],
  edit risk: Risk,
) -> List<Count> {
  var chosen: List<Count> = List.filled(ranges.size, 0), blocks: Count = 0, points: Count = 0
  var next_round_cost: i128 = 0
  var candidates = Heap.of(
    List.filled_by(ranges.size, at => Candidate {
      region: at,
      surplus: plan.value(at, 1) - ranges[at].clock,
      points: rules.regions[at].points,
    }),
    (a, b) => a.is_before(b),
  )

  while candidates.pop((a, b) => a.is_before(b)) is some(candidate) {
    at = candidate.region
    region = rules.regions[at]
    clock = ranges[at].clock
    nth = chosen[at] + 1
    is_chosen = plan.value(at, nth) >= clock
      and nth <= holding_limit(region)
      and not (account.cap is some(cap) and blocks >= cap)
      and region.points <= account.eligibility - points
      and plan.can_afford(risk.total_with(at, nth * clock))
      and plan.can_afford(next_round_cost + clock)
    if not is_chosen { continue }

    chosen[at] = nth
    blocks += 1
    points += region.points
    risk.raise(at, nth * clock)
    next_round_cost += add_increment(clock, rules.increment_percent)
    next = Candidate { ..candidate, surplus: plan.value(at, nth + 1) - clock }
    candidates.push(next, (a, b) => a.is_before(b))
  }

  chosen
}
