Round 1

Bidder  Bid             Accepted  Held back by
Birch   add 2 to North         2
Birch   add 1 to West          1
Aster   add 2 to North         2
Aster   add 1 to West          1

Region  Supply  Demand  Price
North        2       4    100
West         1       2    100
South        2       0    100
East         1       0    100

Bidder  Activity  Eligibility  Accepted demand
Aster          3            8  2 in North, 1 in West
Birch          3            3  2 in North, 1 in West

Round 2

Bidder  Bid                                  Accepted  Held back by
Aster   add 1 to East                               1
Aster   reduce 1 from West at 102                   1
Aster   switch 2 from North to South at 104         2
Birch   reduce 1 from North at 108                  0  no excess demand

Region  Supply  Demand  Price
North        2       2    104
West         1       1    102
South        2       2    100
East         1       1    100

Bidder  Activity  Eligibility  Accepted demand
Aster          7            8  2 in South, 1 in East
Birch          3            3  2 in North, 1 in West

Closed after 2 rounds

Winner  Pays  Blocks
Aster    300  2 in South, 1 in East
Birch    310  2 in North, 1 in West

Revenue  610
Unsold   none
