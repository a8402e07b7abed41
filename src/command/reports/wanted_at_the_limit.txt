Round 1

Bidder  Bid                       Accepted  Held back by
Aster   add 1 to Coast (by plan)         1

Region  Supply  Demand  Price
Coast        1       1    120
Hills        1       0    100

Bidder  Activity  Eligibility  Accepted demand
Aster          1            1  1 in Coast

Closed after 1 round

Winner  Pays  Blocks
Aster    120  1 in Coast

Revenue  120
Unsold   1 in Hills

Bidder  Worth  Gain
Aster     300   180
