Round 1

Bidder  Bid                       Accepted  Held back by
Birch   add 2 to Coast (by plan)         2
Birch   add 1 to Hills (by plan)         1
Aster   add 2 to Coast (by plan)         2
Aster   add 1 to Hills (by plan)         1

Region  Supply  Demand  Price
Coast        3       4    100
Hills        1       2    100

Bidder  Activity  Eligibility  Accepted demand
Aster          3            4  2 in Coast, 1 in Hills
Birch          3            3  2 in Coast, 1 in Hills

Round 2

Bidder  Bid                                   Accepted  Held back by
Aster   reduce 1 from Hills at 110 (by plan)         1

Region  Supply  Demand  Price
Coast        3       4    110
Hills        1       1    110

Bidder  Activity  Eligibility  Accepted demand
Aster          2            4  2 in Coast
Birch          3            3  2 in Coast, 1 in Hills

Round 3

Region  Supply  Demand  Price
Coast        3       4    121
Hills        1       1    110

Bidder  Activity  Eligibility  Accepted demand
Aster          2            4  2 in Coast
Birch          3            3  2 in Coast, 1 in Hills

Round 4

Bidder  Bid                                   Accepted  Held back by
Birch   reduce 1 from Coast at 125 (by plan)         1

Region  Supply  Demand  Price
Coast        3       3    125
Hills        1       1    110

Bidder  Activity  Eligibility  Accepted demand
Aster          2            4  2 in Coast
Birch          2            3  1 in Coast, 1 in Hills

Closed after 4 rounds

Winner  Pays  Blocks
Aster    250  2 in Coast
Birch    235  1 in Coast, 1 in Hills

Revenue  485
Unsold   none

Bidder  Worth  Gain
Aster     590   340
Birch     800   565
