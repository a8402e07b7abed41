Round 1

Bidder  Bid             Accepted  Held back by
Cedar   add 1 to Coast         1
Aster   add 3 to Coast         3
Birch   add 3 to Hills         3

Region  Supply  Demand  Price
Coast        3       4  1,000
Hills        3       3    400

Bidder  Activity  Eligibility  Accepted demand
Aster          3            3  3 in Coast
Birch          3            3  3 in Hills
Cedar          1            1  1 in Coast

Round 2

Bidder  Bid                                    Accepted  Held back by
Aster   switch 3 from Coast to Hills at 1,020         2  no excess demand
Birch   switch 1 from Hills to Coast at 430           1
Cedar   reduce 1 from Coast at 1,090                  0  no excess demand

Region  Supply  Demand  Price
Coast        3       3  1,020
Hills        3       4    440

Bidder  Activity  Eligibility  Accepted demand
Aster          3            3  1 in Coast, 2 in Hills
Birch          3            3  1 in Coast, 2 in Hills
Cedar          1            1  1 in Coast

Waiting for the bids of round 3

Region  Start price  Clock price
Coast         1,020        1,122
Hills           440          484

