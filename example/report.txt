Round 1

Bidder  Bid             Accepted  Held back by
Cedar   add 2 to Coast         2
Cedar   add 1 to Hills         1
Birch   add 3 to Coast         3
Aster   add 3 to Coast         3
Aster   add 2 to Hills         2

Region  Supply  Demand  Price
Coast        4       8  1,000
Hills        3       3    400

Bidder  Activity  Eligibility  Accepted demand
Aster          8            8  3 in Coast, 2 in Hills
Birch          6            7  3 in Coast
Cedar          5            6  2 in Coast, 1 in Hills

Round 2

Bidder  Bid                                    Accepted  Held back by
Aster   reduce 2 from Hills at 410                    1  no excess demand
Birch   switch 1 from Coast to Hills at 1,060         1

Region  Supply  Demand  Price
Coast        4       7  1,100
Hills        3       3    410

Bidder  Activity  Eligibility  Accepted demand
Aster          7            8  3 in Coast, 1 in Hills
Birch          5            6  2 in Coast, 1 in Hills
Cedar          5            6  2 in Coast, 1 in Hills

Round 3

Bidder  Bid                                               Accepted  Held back by
Cedar   reduce 2 from Coast at 1,100 (handed in nothing)         2
Cedar   reduce 1 from Hills at 410 (handed in nothing)           0  no excess demand
Birch   reduce 2 from Coast at 1,180                             1  no excess demand

Region  Supply  Demand  Price
Coast        4       4  1,180
Hills        3       3    410

Bidder  Activity  Eligibility  Accepted demand
Aster          7            8  3 in Coast, 1 in Hills
Birch          3            3  1 in Coast, 1 in Hills
Cedar          1            1  1 in Hills

Closed after 3 rounds

Winner   Pays  Blocks
Aster   3,950  3 in Coast, 1 in Hills
Birch   1,590  1 in Coast, 1 in Hills
Cedar     410  1 in Hills

Revenue  5,950
Unsold   none
