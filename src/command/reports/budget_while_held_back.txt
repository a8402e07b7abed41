Round 1

Bidder  Bid                       Accepted  Held back by
Birch   add 1 to Coast (by plan)         1
Aster   add 1 to Coast (by plan)         1
Aster   add 2 to Hills (by plan)         2

Region  Supply  Demand  Price
Coast        1       2    100
Hills        2       2    100

Bidder  Activity  Eligibility  Accepted demand
Aster          3            3  1 in Coast, 2 in Hills
Birch          1            1  1 in Coast

Round 2

Bidder  Bid                                   Accepted  Held back by
Aster   reduce 1 from Hills at 105 (by plan)         0  no excess demand

Region  Supply  Demand  Price
Coast        1       2    110
Hills        2       2    100

Bidder  Activity  Eligibility  Accepted demand
Aster          3            3  1 in Coast, 2 in Hills
Birch          1            1  1 in Coast

Round 3

Bidder  Bid                                   Accepted  Held back by
Aster   reduce 1 from Hills at 100 (by plan)         0  no excess demand
Aster   reduce 1 from Coast at 120 (by plan)         1

Region  Supply  Demand  Price
Coast        1       1    120
Hills        2       2    100

Bidder  Activity  Eligibility  Accepted demand
Aster          2            3  2 in Hills
Birch          1            1  1 in Coast

Closed after 3 rounds

Winner  Pays  Blocks
Aster    200  2 in Hills
Birch    120  1 in Coast

Revenue  320
Unsold   none

Bidder  Worth  Gain
Aster     350   150
Birch     400   280
