#!/usr/bin/env python3
# Checks that bids which wait can't stall a round. In each of these rounds many bids wait, and what
# they need comes a little at a time. To retry them all whenever some comes would pass the time
# limit several times over.
import random

from harness import add, bidder, play, reduce, region, rules_for, switch

count, max_supply = 100_000, 10_000


# The second round has to accept every bid, and so sell every block.
def sell_out(title, regions, bidders, rounds):
    report = play(title, rules_for(regions, bidders, activity_percent=1), rounds, time_limit=30)
    assert "\nClosed after 2 rounds\n" in report and report.endswith("\nUnsold   none\n")


# Ann leaves the old regions to Bo, and needs what this frees to enter the new ones.
def move_house(title, old_points, new_points, eligibility=None, **terms):
    old = [region(f"old{at}", 1, points) for at, points in enumerate(old_points)]
    new = [region(f"new{at}", 1, points) for at, points in enumerate(new_points)]
    opening = [add(it["name"], 1) for it in old]
    moves = [reduce(it["name"], 1, 105) for it in old] + [add(it["name"], 1) for it in new]
    sell_out(
        title,
        old + new,
        [bidder(name, eligibility or sum(old_points), **terms) for name in ("ann", "bo")],
        [{"ann": opening, "bo": opening}, {"ann": moves, "bo": []}],
    )


# Ann leaves each north a block at a time, and each block needs one of Bo's to come in from a south.
# No more bids can wait in a region than it has blocks, and retries grow with the square of that. So
# it takes this many pairs of regions to cost as many retries as `count` bids in one line.
def swap_places():
    pairs = [(f"north{at}", f"south{at}") for at in range((count // max_supply) ** 2)]
    norths = [add(north, max_supply) for north, _ in pairs]
    souths = [add(south, max_supply) for _, south in pairs]
    reductions = [reduce(north, 1, 105) for north, _ in pairs]
    switches = [switch(south, north, 1, 106) for north, south in pairs]
    sell_out(
        "reductions wait for demand",
        [region(name, max_supply) for pair in pairs for name in pair],
        [bidder(name, len(pairs) * max_supply) for name in ("ann", "bo", "cy")],
        [
            {"ann": norths, "bo": souths, "cy": souths},
            {"ann": reductions * max_supply, "bo": switches * max_supply, "cy": []},
        ],
    )


# Aster's additions lack its cap and its points by turns. A switch frees points but none of the cap,
# and a reduction frees the cap but only one point.
def lack_each_by_turns():
    blocks, opening = 8_000, 1_000_000
    points = {"Big": 10, "Mid": 2, "Old": 11, "New": 1, "East": 1, "West": 1}
    held = ["Old", "East", "West"]
    held_points = sum(points[name] for name in held)
    rules = rules_for(
        [region(name, max_supply, each, opening) for name, each in points.items()],
        [
            bidder("Aster", blocks * held_points, cap=blocks * len(held)),
            bidder("Birch", max_supply * held_points),
        ],
    )

    first = {
        "Aster": [add(name, blocks) for name in held],
        "Birch": [add(name, max_supply) for name in held],
    }
    moves = [add("Big", 1)] * blocks + [add("Mid", 1)] * blocks
    for price in range(opening + 1, opening + 3 * blocks, 3):
        moves += [
            switch("Old", "New", 1, price),
            reduce("East", 1, price + 1),
            reduce("West", 1, price + 2),
        ]

    rounds = [first, {"Aster": moves, "Birch": []}]
    report = play("additions wait for the cap and points by turns", rules, rounds, time_limit=5)
    ending = report.split("Closed after 2 rounds\n\n")[1]
    assert ending == """\
Winner            Pays  Blocks
Aster   24,000,000,000  8000 in Big, 8000 in Mid, 8000 in New
Birch   30,719,970,000  10000 in Old, 10000 in East, 10000 in West

Revenue  54,719,970,000
Unsold   2000 in Big, 2000 in Mid, 2000 in New
""", ending


ones, rising = [1] * count, list(range(1, count + 1))
shuffled = random.Random(1).sample(rising, count)
swap_places()
move_house("additions wait for the cap", ones, ones, eligibility=2 * count, cap=count)
move_house("additions wait for points", ones, ones)
move_house("each needs other points than are freed", rising, shuffled)
move_house("the first in line need the most", rising, rising[::-1])
lack_each_by_turns()
