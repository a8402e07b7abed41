Round 1

Bidder  Bid                       Accepted  Held back by
Cedar   add 1 to Coast (by plan)         1
Birch   add 2 to Coast (by plan)         2
Aster   add 2 to Coast (by plan)         2

Region  Supply  Demand  Price
Coast        2       5  1,000

Bidder  Activity  Eligibility  Accepted demand
Aster          2            2  2 in Coast
Birch          2            2  2 in Coast
Cedar          1            1  1 in Coast

Round 2

Bidder  Bid                                     Accepted  Held back by
Birch   reduce 2 from Coast at 1,000 (by plan)         2

Region  Supply  Demand  Price
Coast        2       3  1,100

Bidder  Activity  Eligibility  Accepted demand
Aster          2            2  2 in Coast
Birch          0            0  none
Cedar          1            1  1 in Coast

Round 3

Bidder  Bid                                     Accepted  Held back by
Cedar   reduce 1 from Coast at 1,150 (by plan)         1
Aster   reduce 1 from Coast at 1,200 (by plan)         0  no excess demand

Region  Supply  Demand  Price
Coast        2       2  1,150

Bidder  Activity  Eligibility  Accepted demand
Aster          2            2  2 in Coast
Birch          0            0  none
Cedar          0            0  none

Closed after 3 rounds

Winner   Pays  Blocks
Aster   2,300  2 in Coast

Revenue  2,300
Unsold   none

Bidder  Worth  Gain
Aster   2,700   400
Birch       0     0
Cedar       0     0
