Round 1

Bidder  Bid             Accepted  Held back by
Aster   add 1 to Coast         1
Aster   add 1 to Hills         1
Dune    add 1 to Lakes         1
Birch   add 1 to Coast         1

Region  Supply  Demand  Price
Coast        9       2  1,000
Hills        4       1    100
City         2       0    500
Lakes        1       1    100

Bidder  Activity  Eligibility  Accepted demand
Aster          2            2  1 in Coast, 1 in Hills
Birch          1            1  1 in Coast
Cedar          0            0  none
Dune           1            1  1 in Lakes
Elm            0            0  none

Closed after 1 round

Winner   Pays  Blocks
Aster   1,100  1 in Coast, 1 in Hills
Birch   1,000  1 in Coast
Dune      100  1 in Lakes

Revenue  2,200
Unsold   7 in Coast, 3 in Hills, 2 in City

Bidder  Worth   Gain
Aster   3,300  2,200
Birch   3,000  2,000
Cedar       0      0

Bidder  Wanted but unsold  Value  Price
Aster   Coast              2,000  1,000
Aster   City                 800    500
Cedar   Hills                300    100
