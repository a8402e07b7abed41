Round 1

Region  Supply  Demand  Price
Coast        2       0  1,000

Bidder  Activity  Eligibility  Accepted demand
Aster          0            0  none
Birch          0            0  none

Closed after 1 round

Revenue  0
Unsold   2 in Coast

Bidder  Worth  Gain
Aster       0     0
Birch       0     0
