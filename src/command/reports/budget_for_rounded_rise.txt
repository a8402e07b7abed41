Round 1

Bidder  Bid                       Accepted  Held back by
Birch   add 1 to Hills (by plan)         1
Aster   add 2 to Coast (by plan)         2

Region  Supply  Demand  Price
Coast        2       2  1,230
Hills        2       1    430

Bidder  Activity  Eligibility  Accepted demand
Aster          2            2  2 in Coast
Birch          1            1  1 in Hills

Closed after 1 round

Winner   Pays  Blocks
Aster   2,460  2 in Coast
Birch     430  1 in Hills

Revenue  2,890
Unsold   1 in Hills

Bidder  Worth   Gain
Aster   4,000  1,540
Birch     900    470

Bidder  Wanted but unsold  Value  Price
Birch   Hills                900    430
