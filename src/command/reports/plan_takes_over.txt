Round 1

Bidder  Bid                       Accepted  Held back by
Cedar   add 1 to Coast                   1
Birch   add 2 to Coast (by plan)         2
Aster   add 1 to Coast                   1
Aster   add 2 to Hills                   2

Region  Supply  Demand  Price
Coast        2       4  1,000
Hills        2       2    600

Bidder  Activity  Eligibility  Accepted demand
Aster          3            3  1 in Coast, 2 in Hills
Birch          2            2  2 in Coast
Cedar          1            1  1 in Coast

Round 2

Bidder  Bid                                               Accepted  Held back by
Cedar   reduce 1 from Coast at 1,000 (handed in nothing)         1
Aster   reduce 2 from Hills at 600 (by plan)                     0  no excess demand

Region  Supply  Demand  Price
Coast        2       3  1,100
Hills        2       2    600

Bidder  Activity  Eligibility  Accepted demand
Aster          3            3  1 in Coast, 2 in Hills
Birch          2            2  2 in Coast
Cedar          0            0  none

Round 3

Bidder  Bid                                   Accepted  Held back by
Aster   reduce 2 from Hills at 600 (by plan)         0  no excess demand

Region  Supply  Demand  Price
Coast        2       3  1,210
Hills        2       2    600

Bidder  Activity  Eligibility  Accepted demand
Aster          3            3  1 in Coast, 2 in Hills
Birch          2            2  2 in Coast
Cedar          0            0  none

Round 4

Bidder  Bid                                     Accepted  Held back by
Aster   reduce 2 from Hills at 600 (by plan)           0  no excess demand
Birch   reduce 1 from Coast at 1,250 (by plan)         1
Aster   reduce 1 from Coast at 1,300 (by plan)         0  no excess demand

Region  Supply  Demand  Price
Coast        2       2  1,250
Hills        2       2    600

Bidder  Activity  Eligibility  Accepted demand
Aster          3            3  1 in Coast, 2 in Hills
Birch          1            1  1 in Coast
Cedar          0            0  none

Closed after 4 rounds

Winner   Pays  Blocks
Aster   2,450  1 in Coast, 2 in Hills
Birch   1,250  1 in Coast

Revenue  3,700
Unsold   none

Bidder  Worth    Gain
Aster   1,300  -1,150
Birch   1,400     150
