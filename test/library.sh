#!/bin/sh
# Uses the library as another project would: adds it as a package, and runs README.md's examples.
set -e
project=$(dirname "$0")/..
stet new user tool empty
cd user
stet add "$project/src" radio/auction

for number in $(seq "$(grep -c '^```stet$' "$project/README.md")"); do
  awk -v number="$number" '/^```/ { inside = /stet/ && ++seen == number; next } inside' \
    "$project/README.md" > src/main.stet
  sed -n 's#.*Console.print.*  // ##p' src/main.stet > expected
  [ -s expected ]
  stet run src/main.stet > printed
  diff expected printed
done
[ -s printed ]

# A user has to be able to name all that the library takes, returns or fails with.
cat > src/names.stet <<'END'
import radio/auction { Auction, Outcome, RoundBids, RoundError, RoundReport, Winner }
import radio/auction/bids { Addition, Bid, BidError, Reduction, Switch }
import radio/auction/book { Account, Book, Limit, Move }
import radio/auction/orders { Order, PriceRange }
import radio/auction/plans { CheckedPlan, Plan, PlanError, PlanProblem, Plans }
import radio/auction/rehearsal { PlayedRound, Rehearsal, Score, WantedBlock }
import radio/auction/rules { Bidder, Count, Name, Percent, Positive, Price, Region, Rules, RulesError }
END
stet check src/names.stet

# These are public too, for a user's own claims.
cat > src/names.stet <<'END'
import radio/auction { value_of }
import radio/auction/bids {
  Request, are_valid, asked_into, asked_out_of, change_asked, request_in_bid, request_in_order,
  requests_in, requests_in_silence, wanted_after,
}
import radio/auction/book { change_in, held_in, is_under, is_within_limits, points_of }
import radio/auction/orders {
  has_no_overtaking, has_room, is_in_price_order, is_sooner, is_stably_sorted, is_stopping_price,
  net_change, orders_have_room, points_to_take, prices_are_fair, room_survives_sorting,
}
import radio/auction/plans { are_plans_for, are_valid_plans }
import radio/auction/rehearsal { is_covered }
import radio/auction/rules { clock_above, max_supply, raised_once, total_covers_each, total_for }

pub spec fn can_go_on(it: auction.Auction) -> Bool { it.has_room_to_rise() }
END
stet check src/names.stet
