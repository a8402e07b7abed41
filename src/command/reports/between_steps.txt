Round 1

Bidder  Bid             Accepted  Held back by
Birch   add 1 to Coast         1
Birch   add 1 to Hills         1
Aster   add 1 to Coast         1
Aster   add 1 to Hills         1

Region  Supply  Demand  Price
Coast        1       2  1,230
Hills        1       2    430

Bidder  Activity  Eligibility  Accepted demand
Aster          2            2  1 in Coast, 1 in Hills
Birch          2            2  1 in Coast, 1 in Hills

Round 2

Bidder  Bid                         Accepted  Held back by
Birch   reduce 1 from Hills at 474         1

Region  Supply  Demand  Price
Coast        1       2  1,350
Hills        1       1    474

Bidder  Activity  Eligibility  Accepted demand
Aster          2            2  1 in Coast, 1 in Hills
Birch          1            1  1 in Coast

Waiting for the bids of round 3

Region  Start price  Clock price
Coast         1,350        1,500
Hills           474          525

