Round 1

Bidder  Bid                       Accepted  Held back by
Cedar   add 1 to Hills (by plan)         1
Birch   add 1 to Coast (by plan)         1
Aster   add 1 to Coast (by plan)         1
Aster   add 1 to Hills (by plan)         1

Region  Supply  Demand  Price
Coast        1       2    300
Hills        3       2    100
Plain        2       0    100

Bidder  Activity  Eligibility  Accepted demand
Aster          4            4  1 in Coast, 1 in Hills
Birch          3            3  1 in Coast
Cedar          1            2  1 in Hills

Round 2

Region  Supply  Demand  Price
Coast        1       2    360
Hills        3       2    100
Plain        2       0    100

Bidder  Activity  Eligibility  Accepted demand
Aster          4            4  1 in Coast, 1 in Hills
Birch          3            3  1 in Coast
Cedar          1            2  1 in Hills

Round 3

Bidder  Bid                                   Accepted  Held back by
Aster   add 1 to Hills (by plan)                     1
Aster   add 1 to Plain (by plan)                     1
Aster   reduce 1 from Coast at 432 (by plan)         1

Region  Supply  Demand  Price
Coast        1       1    432
Hills        3       3    100
Plain        2       1    100

Bidder  Activity  Eligibility  Accepted demand
Aster          3            4  2 in Hills, 1 in Plain
Birch          3            3  1 in Coast
Cedar          1            2  1 in Hills

Closed after 3 rounds

Winner  Pays  Blocks
Aster    300  2 in Hills, 1 in Plain
Birch    432  1 in Coast
Cedar    100  1 in Hills

Revenue  832
Unsold   1 in Plain

Bidder  Worth  Gain
Aster     455   155
Birch     600   168
Cedar     150    50
