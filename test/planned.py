#!/usr/bin/env python3
# Lets plans play an auction as large as a national one through the built program, and checks what
# they won. To time other sizes, pass the regions, the bidders, the supply and the increment.
import json
import os
import random
import subprocess
import sys
import time

region_count, bidder_count, supply, increment = map(int, sys.argv[1:] or (400, 60, 14, 10))
rng = random.Random(1)
regions = [
    {"name": f"region{at}", "supply": supply, "points": 1 + at % 5, "opening_price": 1000}
    for at in range(region_count)
]
bidders = [
    {"name": f"bidder{at}", "eligibility": rng.randint(1, 3 * supply) * region_count}
    for at in range(bidder_count)
]
rules = {
    "increment_percent": increment, "activity_percent": 80, "regions": regions, "bidders": bidders
}

# Everyone values every block, and every other bidder has a budget.
plans = {}
for at, bidder in enumerate(bidders):
    values = {
        region["name"]: sorted((rng.randint(500, 50_000) for _ in range(supply)), reverse=True)
        for region in regions
    }
    plans[bidder["name"]] = {"values": values}
    if at % 2:
        plans[bidder["name"]]["budget"] = rng.randint(100, 2000) * supply * region_count

for name, value in ("rules.json", rules), ("plans.json", plans):
    with open(name, "w") as file:
        json.dump(value, file)

started = time.monotonic()
command = [os.environ["PROGRAM"], "rules.json", "--plans", "plans.json"]
output = subprocess.run(command, check=True, stdout=subprocess.PIPE, text=True, timeout=120).stdout
rounds, ending = output.split("Closed after ")
length, winners, _, scores, *wanted = ending.split("\n\n")
print(f"{length} of {bidder_count} plans took {time.monotonic() - started:.1f} s")


def number(text):
    return int(text.replace(",", ""))


last_round = rounds.rsplit("\nRegion ", 1)[1].split("\n\n")[0]
prices = {row.split()[0]: number(row.split()[3]) for row in last_round.splitlines()[1:]}
expected = {name: (0, 0) for name in plans}
won = {name: dict.fromkeys(prices, 0) for name in plans}
for row in winners.splitlines()[1:]:
    name, payment, blocks = row.split(None, 2)
    plan, worth = plans[name], 0
    for count, _, region in map(str.split, blocks.split(", ")):
        values = plan["values"][region][:int(count)]
        assert prices[region] <= min(values), (name, region)
        worth += sum(values)
        won[name][region] = int(count)
    assert "budget" not in plan or number(payment) <= plan["budget"], name
    expected[name] = (worth, worth - number(payment))

found = [row.split() for row in scores.splitlines()[1:]]
assert [(name, (number(worth), number(gain))) for name, worth, gain in found] == list(expected.items())
assert any(worth > 0 and "budget" in plans[name] for name, (worth, _) in expected.items())

unsold = [it for it in regions if sum(held[it["name"]] for held in won.values()) < supply]
rows = []
for bidder in bidders:
    plan, held = plans[bidder["name"]], won[bidder["name"]]
    spare = bidder["eligibility"] - sum(held[it["name"]] * it["points"] for it in regions)
    payment = sum(count * prices[name] for name, count in held.items())
    for region in unsold:
        name = region["name"]
        value, price = plan["values"][name][held[name]], prices[name]
        is_in_budget = "budget" not in plan or payment + price <= plan["budget"]
        if value >= price and region["points"] <= spare and is_in_budget:
            rows.append([bidder["name"], name, f"{value:,}", f"{price:,}"])
assert [row.split() for table in wanted for row in table.splitlines()[1:]] == rows
print(f"{len(rows)} blocks were wanted but unsold")
