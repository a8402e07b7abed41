Round 1

Bidder  Bid             Accepted  Held back by
Birch   add 1 to North         1
Birch   add 1 to South         1
Aster   add 1 to North         1
Aster   add 1 to South         1

Region  Supply  Demand  Price
North        1       2    100
West         1       0    100
South        1       2    100
East         2       0    100
Isles        1       0    100

Bidder  Activity  Eligibility  Accepted demand
Aster          3            3  1 in North, 1 in South
Birch          3            3  1 in North, 1 in South

Round 2

Bidder  Bid                                 Accepted  Held back by
Aster   add 1 to Isles                             1
Aster   switch 1 from North to West at 103         1
Aster   switch 1 from South to East at 106         1

Region  Supply  Demand  Price
North        1       1    103
West         1       1    100
South        1       1    106
East         2       1    100
Isles        1       1    100

Bidder  Activity  Eligibility  Accepted demand
Aster          3            3  1 in West, 1 in East, 1 in Isles
Birch          3            3  1 in North, 1 in South

Closed after 2 rounds

Winner  Pays  Blocks
Aster    300  1 in West, 1 in East, 1 in Isles
Birch    209  1 in North, 1 in South

Revenue  509
Unsold   1 in East
