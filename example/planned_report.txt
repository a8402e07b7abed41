Round 1

Bidder  Bid                       Accepted  Held back by
Cedar   add 1 to Coast (by plan)         1
Cedar   add 1 to Hills (by plan)         1
Birch   add 3 to Coast (by plan)         3
Birch   add 1 to Hills (by plan)         1
Aster   add 2 to Coast (by plan)         2
Aster   add 2 to Hills (by plan)         2

Region  Supply  Demand  Price
Coast        4       6  1,000
Hills        3       4    400

Bidder  Activity  Eligibility  Accepted demand
Aster          6            7  2 in Coast, 2 in Hills
Birch          7            8  3 in Coast, 1 in Hills
Cedar          3            3  1 in Coast, 1 in Hills

Round 2

Region  Supply  Demand  Price
Coast        4       6  1,100
Hills        3       4    440

Bidder  Activity  Eligibility  Accepted demand
Aster          6            7  2 in Coast, 2 in Hills
Birch          7            8  3 in Coast, 1 in Hills
Cedar          3            3  1 in Coast, 1 in Hills

Round 3

Bidder  Bid                                     Accepted  Held back by
Aster   reduce 1 from Hills at 450 (by plan)           1
Birch   reduce 1 from Coast at 1,150 (by plan)         1
Birch   reduce 1 from Hills at 480 (by plan)           0  no excess demand
Aster   reduce 1 from Coast at 1,200 (by plan)         1

Region  Supply  Demand  Price
Coast        4       4  1,200
Hills        3       3    450

Bidder  Activity  Eligibility  Accepted demand
Aster          3            3  1 in Coast, 1 in Hills
Birch          5            6  2 in Coast, 1 in Hills
Cedar          3            3  1 in Coast, 1 in Hills

Closed after 3 rounds

Winner   Pays  Blocks
Aster   1,650  1 in Coast, 1 in Hills
Birch   2,850  2 in Coast, 1 in Hills
Cedar   1,650  1 in Coast, 1 in Hills

Revenue  6,150
Unsold   none

Bidder  Worth  Gain
Aster   2,020   370
Birch   3,180   330
Cedar   1,950   300
