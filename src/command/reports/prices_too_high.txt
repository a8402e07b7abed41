Round 1

Bidder  Bid             Accepted  Held back by
Birch   add 1 to Coast         1
Aster   add 1 to Coast         1

Region  Supply  Demand                      Price
Coast        1       2  4,000,000,000,000,000,000

Bidder  Activity  Eligibility  Accepted demand
Aster          1            1  1 in Coast
Birch          1            1  1 in Coast

