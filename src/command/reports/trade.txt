Round 1

Bidder  Bid                 Accepted  Held back by
Aster   add 10000 to Coast     10000
Cedar   add 1 to Coast             1
Birch   add 10000 to Hills     10000

Region  Supply  Demand  Price
Coast    10000   10001    100
Hills    10000   10000    100

Bidder  Activity  Eligibility  Accepted demand
Aster      10000        10000  10000 in Coast
Birch      10000        10000  10000 in Hills
Cedar          1            1  1 in Coast

Round 2

Bidder  Bid                                      Accepted  Held back by
Aster   switch 10000 from Coast to Hills at 101     10000
Birch   switch 10000 from Hills to Coast at 102     10000

Region  Supply  Demand  Price
Coast    10000   10001    110
Hills    10000   10000    102

Bidder  Activity  Eligibility  Accepted demand
Aster      10000        10000  10000 in Hills
Birch      10000        10000  10000 in Coast
Cedar          1            1  1 in Coast

Waiting for the bids of round 3

Region  Start price  Clock price
Coast           110          121
Hills           102          113

