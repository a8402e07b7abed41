#!/usr/bin/env python3
# Plays rounds in which many bids wait for each kind of room, and it comes a little at a time. Each
# takes seconds. To retry every waiting bid whenever some room comes would take minutes.
import json
import os
import random
import subprocess

count, max_supply, time_limit = 100_000, 10_000, 30


def add(region, blocks):
    return {"type": "add", "region": region, "blocks": blocks}


def reduce(region, blocks):
    return {"type": "reduce", "region": region, "blocks": blocks, "price": 105}


def region(name, supply, points=1):
    return {"name": name, "supply": supply, "points": points, "opening_price": 100}


# The second round has to accept every bid, and so sell every block.
def play(name, regions, bidders, rounds):
    print(name, flush=True)
    rules = {"increment_percent": 10, "activity_percent": 1, "regions": regions, "bidders": bidders}
    for file_name, value in ("rules.json", rules), ("bids.json", rounds):
        with open(file_name, "w") as file:
            file.write(json.dumps(value))

    command = [os.environ["PROGRAM"], "rules.json", "bids.json"]
    output = subprocess.run(command, check=True, stdout=subprocess.PIPE, timeout=time_limit).stdout
    assert b"\nClosed after 2 rounds\n" in output and output.endswith(b"\nUnsold   none\n")


# Ann leaves the old regions to Bo, and needs the room that this frees to enter the new ones.
def move_house(name, old_points, new_points, **terms):
    old = [region(f"old{at}", 1, points) for at, points in enumerate(old_points)]
    new = [region(f"new{at}", 1, points) for at, points in enumerate(new_points)]
    opening = [add(it["name"], 1) for it in old]
    moves = [reduce(it["name"], 1) for it in old] + [add(it["name"], 1) for it in new]
    play(
        name,
        old + new,
        [{"name": bidder, "eligibility": sum(old_points), **terms} for bidder in ("ann", "bo")],
        [{"ann": opening, "bo": opening}, {"ann": moves, "bo": []}],
    )


# Ann leaves each north a block at a time, and each block needs one of Bo's to come in from a south.
# No more bids can wait in a region than it has blocks, and retries grow with the square of that. So
# it takes this many pairs of regions to cost as many retries as `count` bids in one line.
def swap_places():
    pairs = [(f"north{at}", f"south{at}") for at in range((count // max_supply) ** 2)]
    norths = [add(north, max_supply) for north, _ in pairs]
    souths = [add(south, max_supply) for _, south in pairs]
    reductions = [reduce(north, 1) for north, _ in pairs]
    switches = [
        {"type": "switch", "from": south, "to": north, "blocks": 1, "price": 106}
        for north, south in pairs
    ]
    play(
        "reductions wait for demand",
        [region(name, max_supply) for pair in pairs for name in pair],
        [{"name": it, "eligibility": len(pairs) * max_supply} for it in ("ann", "bo", "cy")],
        [
            {"ann": norths, "bo": souths, "cy": souths},
            {"ann": reductions * max_supply, "bo": switches * max_supply, "cy": []},
        ],
    )


ones, rising = [1] * count, list(range(1, count + 1))
shuffled = random.Random(1).sample(rising, count)
swap_places()
move_house("additions wait for the cap", ones, ones, eligibility=2 * count, cap=count)
move_house("additions wait for points", ones, ones)
move_house("each needs other points than are freed", rising, shuffled)
move_house("the first in line need the most", rising, rising[::-1])
