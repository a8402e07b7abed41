Round 1

Bidder  Bid             Accepted  Held back by
Birch   add 1 to North         1
Birch   add 1 to West          1
Aster   add 1 to North         1
Aster   add 1 to West          1

Region  Supply  Demand  Price
North        1       2    100
West         1       2    100
South        1       0    100

Bidder  Activity  Eligibility  Accepted demand
Aster          2            2  1 in North, 1 in West
Birch          2            2  1 in North, 1 in West

Round 2

Bidder  Bid                         Accepted  Held back by
Aster   add 1 to South                     1
Aster   reduce 1 from North at 101         1
Birch   reduce 1 from North at 108         0  no excess demand
Aster   reduce 1 from West at 109          1

Region  Supply  Demand  Price
North        1       1    101
West         1       1    109
South        1       1    100

Bidder  Activity  Eligibility  Accepted demand
Aster          2            2  1 in South
Birch          2            2  1 in North, 1 in West

Closed after 2 rounds

Winner  Pays  Blocks
Aster    100  1 in South
Birch    210  1 in North, 1 in West

Revenue  310
Unsold   none
