#!/usr/bin/env python3
# Plays rounds in which many bids wait for room, and it comes a little at a time. Each takes about a
# second. To retry every waiting bid whenever some room comes would take minutes.
import json
import os
import subprocess

count, time_limit = 100_000, 30


def add(region, blocks):
    return {"type": "add", "region": region, "blocks": blocks}


def reduce(region, blocks):
    return {"type": "reduce", "region": region, "blocks": blocks, "price": 105}


def region(name, supply, points=1):
    return {"name": name, "supply": supply, "points": points, "opening_price": 100}


# The second round has to accept every bid, and so sell every block.
def play(name, regions, bidders, rounds):
    print(name, flush=True)
    rules = {"increment_percent": 10, "activity_percent": 1, "regions": regions, "bidders": bidders}
    for file_name, value in ("rules.json", rules), ("bids.json", rounds):
        with open(file_name, "w") as file:
            file.write(json.dumps(value))

    command = [os.environ["PROGRAM"], "rules.json", "bids.json"]
    output = subprocess.run(command, check=True, stdout=subprocess.PIPE, timeout=time_limit).stdout
    assert b"\nClosed after 2 rounds\n" in output and output.endswith(b"\nUnsold   none\n")


# Ann leaves half of the regions to Bo, and needs the points from there to enter the others.
def move_house():
    old, new = ([f"{side}{at}" for at in range(count)] for side in ("old", "new"))
    opening = [add(name, 1) for name in old]
    play(
        "additions wait for points",
        [region(name, 1) for name in old + new],
        [{"name": name, "eligibility": count} for name in ("ann", "bo")],
        [
            {"ann": opening, "bo": opening},
            {"ann": [reduce(name, 1) for name in old] + [add(name, 1) for name in new], "bo": []},
        ],
    )


move_house()
