Round 1

Bidder  Bid                       Accepted  Held back by
Birch   add 2 to Coast (by plan)         2
Aster   add 2 to Coast                   2

Region  Supply  Demand  Price
Coast        2       4  1,000

Bidder  Activity  Eligibility  Accepted demand
Aster          2            2  2 in Coast
Birch          2            2  2 in Coast

Round 2

Region  Supply  Demand  Price
Coast        2       4  1,100

Bidder  Activity  Eligibility  Accepted demand
Aster          2            2  2 in Coast
Birch          2            2  2 in Coast

Waiting for the bids of round 3

Region  Start price  Clock price
Coast         1,100        1,210

