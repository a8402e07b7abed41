Round 1

Bidder  Bid             Accepted  Held back by
Birch   add 1 to Coast         1
Aster   add 1 to Coast         1
Elm     add 1 to Hills         1
Cedar   add 1 to Coast         1
Dune    add 1 to Hills         1

Region  Supply  Demand  Price
Coast        3       3    100
Hills        1       2    100

Bidder  Activity  Eligibility  Accepted demand
Aster          1            1  1 in Coast
Birch          1            2  1 in Coast
Cedar          1            1  1 in Coast
Dune           1            1  1 in Hills
Elm            1            1  1 in Hills

Round 2

Bidder  Bid                         Accepted  Held back by
Birch   add 1 to Hills                     0  the bidder's cap
Cedar   add 1 to Hills                     0  the bidder's cap
Aster   add 1 to Hills                     0  eligibility
Aster   reduce 1 from Coast at 103         0  no excess demand
Birch   reduce 1 from Coast at 105         0  no excess demand
Cedar   reduce 1 from Coast at 107         0  no excess demand

Region  Supply  Demand  Price
Coast        3       3    100
Hills        1       2    110

Bidder  Activity  Eligibility  Accepted demand
Aster          1            1  1 in Coast
Birch          1            2  1 in Coast
Cedar          1            1  1 in Coast
Dune           1            1  1 in Hills
Elm            1            1  1 in Hills

Waiting for the bids of round 3

Region  Start price  Clock price
Coast           100          110
Hills           110          121

