#!/usr/bin/env python3
# Plays a round in which one bidder's additions lack its cap and its points by turns. It takes under
# a second. To retry them all at each turn would take 20 s.
import json
import os
import subprocess

count, supply, opening, time_limit = 8_000, 10_000, 1_000_000, 5
points = {"Big": 10, "Mid": 2, "Old": 11, "New": 1, "East": 1, "West": 1}
held = ["Old", "East", "West"]
held_points = sum(points[name] for name in held)

rules = {
    "increment_percent": 10,
    "activity_percent": 80,
    "regions": [
        {"name": name, "supply": supply, "points": each, "opening_price": opening}
        for name, each in points.items()
    ],
    "bidders": [
        {"name": "Aster", "eligibility": count * held_points, "cap": count * len(held)},
        {"name": "Birch", "eligibility": supply * held_points},
    ],
}


def add(region, blocks):
    return {"type": "add", "region": region, "blocks": blocks}


# A switch frees points but none of the cap, and a reduction frees the cap but only one point.
moves = [add("Big", 1)] * count + [add("Mid", 1)] * count
for price in range(opening + 1, opening + 3 * count, 3):
    moves += [
        {"type": "switch", "from": "Old", "to": "New", "blocks": 1, "price": price},
        {"type": "reduce", "region": "East", "blocks": 1, "price": price + 1},
        {"type": "reduce", "region": "West", "blocks": 1, "price": price + 2},
    ]

rounds = [
    {"Aster": [add(name, count) for name in held], "Birch": [add(name, supply) for name in held]},
    {"Aster": moves, "Birch": []},
]
for name, value in ("rules.json", rules), ("bids.json", rounds):
    with open(name, "w") as file:
        file.write(json.dumps(value))

command = [os.environ["PROGRAM"], "rules.json", "bids.json"]
output = subprocess.run(command, check=True, stdout=subprocess.PIPE, text=True, timeout=time_limit)
ending = output.stdout.split("Closed after 2 rounds\n\n")[1]
assert ending == """\
Winner            Pays  Blocks
Aster   24,000,000,000  8000 in Big, 8000 in Mid, 8000 in New
Birch   30,719,970,000  10000 in Old, 10000 in East, 10000 in West

Revenue  54,719,970,000
Unsold   2000 in Big, 2000 in Mid, 2000 in New
""", ending
