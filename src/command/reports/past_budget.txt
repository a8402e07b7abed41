Round 1

Bidder  Bid                       Accepted  Held back by
Birch   add 1 to Coast (by plan)         1
Aster   add 1 to Coast (by plan)         1

Region  Supply  Demand  Price
Coast        1       2    100

Bidder  Activity  Eligibility  Accepted demand
Aster          1            1  1 in Coast
Birch          1            1  1 in Coast

Round 2

Bidder  Bid                                   Accepted  Held back by
Birch   reduce 1 from Coast at 108 (by plan)         1

Region  Supply  Demand  Price
Coast        1       1    108

Bidder  Activity  Eligibility  Accepted demand
Aster          1            1  1 in Coast
Birch          0            0  none

Closed after 2 rounds

Winner  Pays  Blocks
Aster    108  1 in Coast

Revenue  108
Unsold   none

Bidder  Worth  Gain
Aster     100    -8
Birch       0     0
