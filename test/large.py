#!/usr/bin/env python3
# Plays an auction as large as a national one through the built program, and checks its outcome.
# To time other sizes, pass the number of regions and of bidders.
import json
import os
import subprocess
import sys
import time

region_count, bidder_count = map(int, sys.argv[1:] or (400, 60))
supply, opening, increment, holding_rounds = 14, 1000, 10, 40
regions = [f"region{at}" for at in range(region_count)]
bidders = [f"bidder{at}" for at in range(bidder_count)]

rules = {
    "increment_percent": increment,
    "activity_percent": 95,
    "regions": [
        {"name": name, "supply": supply, "points": 1, "opening_price": opening} for name in regions
    ],
    "bidders": [{"name": name, "eligibility": 2 * region_count} for name in bidders],
}

# Everyone asks for two blocks everywhere, and holds them while the prices rise.
additions = [{"type": "add", "region": name, "blocks": 2} for name in regions]
rounds = [{bidder: additions for bidder in bidders}]
price = opening
for _ in range(holding_rounds):
    rounds.append({bidder: [] for bidder in bidders})
    price += -(-price * increment // 100)

# Then everyone leaves, each at one unit more than the bidder before, so the last ones are kept in.
rounds.append({
    bidder: [{"type": "reduce", "region": name, "blocks": 2, "price": price + at} for name in regions]
    for at, bidder in enumerate(bidders)
})
winners = bidders[-(supply // 2):]
final_price = price + bidder_count - len(winners) - 1

for name, value in ("rules.json", rules), ("bids.json", rounds):
    with open(name, "w") as file:
        json.dump(value, file)

started = time.monotonic()
command = [os.environ["PROGRAM"], "rules.json", "bids.json"]
output = subprocess.run(command, check=True, stdout=subprocess.PIPE, text=True).stdout
print(f"{region_count} regions and {bidder_count} bidders took {time.monotonic() - started:.1f} s")

ending = output.split(f"Closed after {len(rounds)} rounds\n\n")[1]
payment = 2 * region_count * final_price
expected = [["Winner", "Pays"]] + [[winner, f"{payment:,}"] for winner in winners]
expected += [["Revenue", f"{payment * len(winners):,}"], ["Unsold", "none"]]
found = [line.split()[:2] for line in ending.splitlines() if line]
assert found == expected, found
