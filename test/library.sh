#!/bin/sh
# Uses the library as another project would: adds it as a package, and runs README.md's examples.
set -e
project=$(dirname "$0")/..
stet new user tool empty
cd user
stet add "$project/src" radio/auction

for number in $(seq "$(grep -c '^```stet$' "$project/README.md")"); do
  awk -v number="$number" '/^```/ { inside = /stet/ && ++seen == number; next } inside' \
    "$project/README.md" > src/main.stet
  sed -n 's#.*Console.print.*  // ##p' src/main.stet > expected
  [ -s expected ]
  stet run src/main.stet > printed
  diff expected printed
done
[ -s printed ]

# A user has to be able to name all that the library takes, returns or fails with.
cat > src/names.stet <<'END'
import radio/auction { Auction, Outcome, RoundBids, RoundError, RoundReport, Winner }
import radio/auction/bids { Addition, Bid, BidError, Reduction, Switch }
import radio/auction/book { Account, Book, Limit, Move }
import radio/auction/orders { Order, PriceRange }
import radio/auction/plans { CheckedPlan, Plan, PlanError, PlanProblem, Plans }
import radio/auction/rehearsal { PlayedRound, Rehearsal, Score, WantedBlock }
import radio/auction/rules { Bidder, Count, Name, Percent, Positive, Price, Region, Rules, RulesError }
END
stet check src/names.stet
