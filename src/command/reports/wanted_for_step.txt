Round 1

Bidder  Bid                       Accepted  Held back by
Birch   add 1 to Hills (by plan)         1
Aster   add 1 to Hills (by plan)         1

Region  Supply  Demand  Price
Coast        1       0    120
Hills        1       2    100

Bidder  Activity  Eligibility  Accepted demand
Aster          1            1  1 in Hills
Birch          1            1  1 in Hills

Round 2

Region  Supply  Demand  Price
Coast        1       0    120
Hills        1       2    110

Bidder  Activity  Eligibility  Accepted demand
Aster          1            1  1 in Hills
Birch          1            1  1 in Hills

Round 3

Region  Supply  Demand  Price
Coast        1       0    120
Hills        1       2    121

Bidder  Activity  Eligibility  Accepted demand
Aster          1            1  1 in Hills
Birch          1            1  1 in Hills

Round 4

Region  Supply  Demand  Price
Coast        1       0    120
Hills        1       2    134

Bidder  Activity  Eligibility  Accepted demand
Aster          1            1  1 in Hills
Birch          1            1  1 in Hills

Round 5

Region  Supply  Demand  Price
Coast        1       0    120
Hills        1       2    148

Bidder  Activity  Eligibility  Accepted demand
Aster          1            1  1 in Hills
Birch          1            1  1 in Hills

Round 6

Region  Supply  Demand  Price
Coast        1       0    120
Hills        1       2    163

Bidder  Activity  Eligibility  Accepted demand
Aster          1            1  1 in Hills
Birch          1            1  1 in Hills

Round 7

Region  Supply  Demand  Price
Coast        1       0    120
Hills        1       2    180

Bidder  Activity  Eligibility  Accepted demand
Aster          1            1  1 in Hills
Birch          1            1  1 in Hills

Round 8

Bidder  Bid                                   Accepted  Held back by
Aster   reduce 1 from Hills at 180 (by plan)         1

Region  Supply  Demand  Price
Coast        1       0    120
Hills        1       1    180

Bidder  Activity  Eligibility  Accepted demand
Aster          0            0  none
Birch          1            1  1 in Hills

Closed after 8 rounds

Winner  Pays  Blocks
Birch    180  1 in Hills

Revenue  180
Unsold   1 in Coast

Bidder  Worth  Gain
Aster       0     0
Birch     300   120

Bidder  Wanted but unsold  Value  Price
Aster   Coast                190    120
