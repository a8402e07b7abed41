Round 1

Bidder  Bid             Accepted  Held back by
Birch   add 1 to Coast         1
Birch   add 1 to Hills         1
Aster   add 1 to Coast         1
Aster   add 1 to Hills         1

Region  Supply  Demand  Price
Coast        1       2  1,230
Hills        1       2    430

Bidder  Activity  Eligibility  Accepted demand
Aster          2            2  1 in Coast, 1 in Hills
Birch          2            2  1 in Coast, 1 in Hills

Round 2

Bidder  Bid                           Accepted  Held back by
Birch   reduce 1 from Hills at 452           1
Aster   reduce 1 from Coast at 1,289         1

Region  Supply  Demand  Price
Coast        1       1  1,289
Hills        1       1    452

Bidder  Activity  Eligibility  Accepted demand
Aster          1            1  1 in Hills
Birch          1            1  1 in Coast

Closed after 2 rounds

Winner   Pays  Blocks
Aster     452  1 in Hills
Birch   1,289  1 in Coast

Revenue  1,741
Unsold   none
