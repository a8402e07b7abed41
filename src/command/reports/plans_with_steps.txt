Round 1

Bidder  Bid                       Accepted  Held back by
Birch   add 1 to Coast (by plan)         1
Aster   add 2 to Coast (by plan)         2

Region  Supply  Demand  Price
Coast        2       3  1,000

Bidder  Activity  Eligibility  Accepted demand
Aster          2            2  2 in Coast
Birch          1            1  1 in Coast

Round 2

Region  Supply  Demand  Price
Coast        2       3  1,100

Bidder  Activity  Eligibility  Accepted demand
Aster          2            2  2 in Coast
Birch          1            1  1 in Coast

Round 3

Region  Supply  Demand  Price
Coast        2       3  1,200

Bidder  Activity  Eligibility  Accepted demand
Aster          2            2  2 in Coast
Birch          1            1  1 in Coast

Round 4

Region  Supply  Demand  Price
Coast        2       3  1,300

Bidder  Activity  Eligibility  Accepted demand
Aster          2            2  2 in Coast
Birch          1            1  1 in Coast

Round 5

Bidder  Bid                                     Accepted  Held back by
Aster   reduce 1 from Coast at 1,333 (by plan)         1

Region  Supply  Demand  Price
Coast        2       2  1,333

Bidder  Activity  Eligibility  Accepted demand
Aster          1            1  1 in Coast
Birch          1            1  1 in Coast

Closed after 5 rounds

Winner   Pays  Blocks
Aster   1,333  1 in Coast
Birch   1,333  1 in Coast

Revenue  2,666
Unsold   none

Bidder  Worth  Gain
Aster   1,600   267
Birch   1,500   167
