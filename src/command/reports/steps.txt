Round 1

Bidder  Bid              Accepted  Held back by
Birch   add 1 to Coast          1
Aster   add 1 to Coast          1
Aster   add 1 to Hills          1
Aster   add 1 to Plains         1

Region  Supply  Demand  Price
Coast        1       2  1,230
Hills        1       1    430
Plains       1       1    777

Bidder  Activity  Eligibility  Accepted demand
Aster          3            3  1 in Coast, 1 in Hills, 1 in Plains
Birch          1            1  1 in Coast

Waiting for the bids of round 2

Region  Start price  Clock price
Coast         1,230        1,350
Hills           430          475
Plains          777          855

