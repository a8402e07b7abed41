#!/usr/bin/env python3
# Plays an auction as large as a national one through the built program, and checks its outcome.
# To time other sizes, pass the number of regions and of bidders.
import sys

from harness import add, bidder, play, reduce, region, rules_for

region_count, bidder_count = map(int, sys.argv[1:] or (400, 60))
supply, opening, increment, holding_rounds = 14, 1000, 10, 40
regions = [f"region{at}" for at in range(region_count)]
bidders = [f"bidder{at}" for at in range(bidder_count)]

rules = rules_for(
    [region(name, supply, opening_price=opening) for name in regions],
    [bidder(name, 2 * region_count) for name in bidders],
    increment_percent=increment,
    activity_percent=95,
)

# Everyone asks for two blocks everywhere, and holds them while the prices rise.
additions = [add(name, 2) for name in regions]
rounds = [dict.fromkeys(bidders, additions)]
price = opening
for _ in range(holding_rounds):
    rounds.append(dict.fromkeys(bidders, []))
    price += -(-price * increment // 100)

# Then everyone leaves, each at one unit more than the bidder before, so the last ones are kept in.
rounds.append({
    leaver: [reduce(name, 2, price + at) for name in regions] for at, leaver in enumerate(bidders)
})
winners = bidders[-(supply // 2):]
final_price = price + bidder_count - len(winners) - 1

output = play(f"{region_count} regions and {bidder_count} bidders", rules, rounds)
ending = output.split(f"Closed after {len(rounds)} rounds\n\n")[1]
payment = 2 * region_count * final_price
expected = [["Winner", "Pays"]] + [[winner, f"{payment:,}"] for winner in winners]
expected += [["Revenue", f"{payment * len(winners):,}"], ["Unsold", "none"]]
found = [line.split()[:2] for line in ending.splitlines() if line]
assert found == expected, found
