Round 1

Bidder  Bid            Accepted  Held back by
Birch   add 3 to Old          3
Birch   add 3 to East         3
Birch   add 3 to West         3
Aster   add 2 to Old          2
Aster   add 2 to East         2
Aster   add 2 to West         2

Region  Supply  Demand  Price
Big          3       0    100
Mid          3       0    100
Old          3       5    100
New          3       0    100
East         3       5    100
West         3       5    100

Bidder  Activity  Eligibility  Accepted demand
Aster         26           26  2 in Old, 2 in East, 2 in West
Birch         39           39  3 in Old, 3 in East, 3 in West

Round 2

Bidder  Bid                              Accepted  Held back by
Aster   add 1 to Big                            1
Aster   add 1 to Big                            1
Aster   add 1 to Mid                            1
Aster   add 1 to Mid                            1
Aster   switch 1 from Old to New at 101         1
Aster   reduce 1 from East at 102               1
Aster   reduce 1 from West at 103               1
Aster   switch 1 from Old to New at 104         1
Aster   reduce 1 from East at 105               1
Aster   reduce 1 from West at 106               1

Region  Supply  Demand  Price
Big          3       2    100
Mid          3       2    100
Old          3       3    104
New          3       2    100
East         3       3    105
West         3       3    106

Bidder  Activity  Eligibility  Accepted demand
Aster         26           26  2 in Big, 2 in Mid, 2 in New
Birch         39           39  3 in Old, 3 in East, 3 in West

Closed after 2 rounds

Winner  Pays  Blocks
Aster    600  2 in Big, 2 in Mid, 2 in New
Birch    945  3 in Old, 3 in East, 3 in West

Revenue  1,545
Unsold   1 in Big, 1 in Mid, 1 in New
