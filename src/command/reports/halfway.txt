Round 1

Bidder  Bid             Accepted  Held back by
Birch   add 1 to Coast         1
Aster   add 1 to Coast         1

Region  Supply  Demand  Price
Coast        1       2  1,000
Hills        1       0    999
Plains       1       0    999

Bidder  Activity  Eligibility  Accepted demand
Aster          1            1  1 in Coast
Birch          1            1  1 in Coast

Waiting for the bids of round 2

Region  Start price  Clock price
Coast         1,000        1,200
Hills           999        1,150
Plains          999        1,149

