Round 1

Bidder  Bid                       Accepted  Held back by
Birch   add 1 to Coast (by plan)         1
Aster   add 1 to Coast (by plan)         1

Region  Supply  Demand  Price
Coast        1       2    100
Hills        1       0    100

Bidder  Activity  Eligibility  Accepted demand
Aster          1            1  1 in Coast
Birch          1            1  1 in Coast

Round 2

Region  Supply  Demand  Price
Coast        1       2    110
Hills        1       0    100

Bidder  Activity  Eligibility  Accepted demand
Aster          1            1  1 in Coast
Birch          1            1  1 in Coast

Round 3

Region  Supply  Demand  Price
Coast        1       2    121
Hills        1       0    100

Bidder  Activity  Eligibility  Accepted demand
Aster          1            1  1 in Coast
Birch          1            1  1 in Coast

Round 4

Region  Supply  Demand  Price
Coast        1       2    134
Hills        1       0    100

Bidder  Activity  Eligibility  Accepted demand
Aster          1            1  1 in Coast
Birch          1            1  1 in Coast

Round 5

Region  Supply  Demand  Price
Coast        1       2    148
Hills        1       0    100

Bidder  Activity  Eligibility  Accepted demand
Aster          1            1  1 in Coast
Birch          1            1  1 in Coast

Round 6

Region  Supply  Demand  Price
Coast        1       2    163
Hills        1       0    100

Bidder  Activity  Eligibility  Accepted demand
Aster          1            1  1 in Coast
Birch          1            1  1 in Coast

Round 7

Region  Supply  Demand  Price
Coast        1       2    180
Hills        1       0    100

Bidder  Activity  Eligibility  Accepted demand
Aster          1            1  1 in Coast
Birch          1            1  1 in Coast

Round 8

Region  Supply  Demand  Price
Coast        1       2    198
Hills        1       0    100

Bidder  Activity  Eligibility  Accepted demand
Aster          1            1  1 in Coast
Birch          1            1  1 in Coast

Round 9

Bidder  Bid                                   Accepted  Held back by
Aster   reduce 1 from Coast at 200 (by plan)         1

Region  Supply  Demand  Price
Coast        1       1    200
Hills        1       0    100

Bidder  Activity  Eligibility  Accepted demand
Aster          0            0  none
Birch          1            1  1 in Coast

Closed after 9 rounds

Winner  Pays  Blocks
Birch    200  1 in Coast

Revenue  200
Unsold   1 in Hills

Bidder  Worth  Gain
Aster       0     0
Birch     300   100

Bidder  Wanted but unsold  Value  Price
Aster   Hills                190    100
