#!/usr/bin/env python3
# Lets plans play an auction as large as a national one through the built program, and checks what
# they won. To time other sizes, pass the regions, the bidders, the supply and the increment.
import random
import sys

from harness import bidder, play, region, rules_for

region_count, bidder_count, supply, increment = map(int, sys.argv[1:] or (400, 60, 14, 10))
rng = random.Random(1)
regions = [region(f"region{at}", supply, 1 + at % 5, 1000) for at in range(region_count)]

# These open so high that most plans pass them over at first, and then their step puts them out of
# reach. So they have blocks that are wanted but unsold.
regions += [region(f"remote{at}", supply, 4**at, 45_000, price_step=100_000) for at in range(7)]
bidders = [
    bidder(f"bidder{at}", rng.randint(1, 3 * supply) * region_count) for at in range(bidder_count)
]

# Everyone values every block, and every other bidder has a budget.
plans = {}
for at, terms in enumerate(bidders):
    values = {
        it["name"]: sorted((rng.randint(500, 50_000) for _ in range(supply)), reverse=True)
        for it in regions
    }
    plans[terms["name"]] = {"values": values}
    if at % 2:
        plans[terms["name"]]["budget"] = rng.randint(100, 2000) * supply * region_count

rules = rules_for(regions, bidders, increment_percent=increment)
output = play(f"{bidder_count} plans", rules, plans=plans, time_limit=120)
rounds, ending = output.split("Closed after ")
length, winners, _, scores, *wanted = ending.split("\n\n")
print(f"closed after {length}")


def number(text):
    return int(text.replace(",", ""))


last_round = rounds.rsplit("\nRegion ", 1)[1].split("\n\n")[0]
prices = {row.split()[0]: number(row.split()[3]) for row in last_round.splitlines()[1:]}
expected = {name: (0, 0) for name in plans}
won = {name: dict.fromkeys(prices, 0) for name in plans}
for row in winners.splitlines()[1:]:
    name, payment, blocks = row.split(None, 2)
    plan, worth = plans[name], 0
    for count, _, place in map(str.split, blocks.split(", ")):
        values = plan["values"][place][:int(count)]
        assert prices[place] <= min(values), (name, place)
        worth += sum(values)
        won[name][place] = int(count)
    assert "budget" not in plan or number(payment) <= plan["budget"], name
    expected[name] = (worth, worth - number(payment))

found = [row.split() for row in scores.splitlines()[1:]]
assert [(name, (number(worth), number(gain))) for name, worth, gain in found] == list(expected.items())
assert any(worth > 0 and "budget" in plans[name] for name, (worth, _) in expected.items())

unsold = [it for it in regions if sum(held[it["name"]] for held in won.values()) < supply]
rows = []
for terms in bidders:
    plan, held = plans[terms["name"]], won[terms["name"]]
    spare = terms["eligibility"] - sum(held[it["name"]] * it["points"] for it in regions)
    payment = sum(count * prices[name] for name, count in held.items())
    for it in unsold:
        name = it["name"]
        value, price = plan["values"][name][held[name]], prices[name]
        is_in_budget = "budget" not in plan or payment + price <= plan["budget"]
        if value >= price and it["points"] <= spare and is_in_budget:
            rows.append([terms["name"], name, f"{value:,}", f"{price:,}"])
assert [row.split() for table in wanted for row in table.splitlines()[1:]] == rows
assert rows or sys.argv[1:], "at the default size, some blocks have to be wanted but unsold"
print(f"{len(rows)} blocks were wanted but unsold")
