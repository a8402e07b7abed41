Round 1

Bidder  Bid             Accepted  Held back by
Aster   add 2 to Coast         2

Region  Supply  Demand  Price
Coast        2       2  1,000

Bidder  Activity  Eligibility  Accepted demand
Aster          2            2  2 in Coast
Birch          0            0  none

