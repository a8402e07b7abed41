Round 1

Bidder  Bid             Accepted  Held back by
Birch   add 1 to Coast         1
Birch   add 1 to Hills         1
Aster   add 1 to Coast         1
Aster   add 1 to Hills         1

Region  Supply  Demand  Price
Coast        1       2  1,230
Hills        1       2    430

Bidder  Activity  Eligibility  Accepted demand
Aster          2            2  1 in Coast, 1 in Hills
Birch          2            2  1 in Coast, 1 in Hills

