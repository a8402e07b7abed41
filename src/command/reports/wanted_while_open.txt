Round 1

Bidder  Bid                       Accepted  Held back by
Birch   add 1 to Coast                   1
Aster   add 1 to Coast (by plan)         1

Region  Supply  Demand  Price
Coast        1       2    100
Hills        1       0    100

Bidder  Activity  Eligibility  Accepted demand
Aster          1            1  1 in Coast
Birch          1            1  1 in Coast

Waiting for the bids of round 2

Region  Start price  Clock price
Coast           100          110
Hills           100          110

