# What the Python scripts share: short ways to write rules and bids, and to run the built program.
import json
import os
import subprocess
import time


def region(name, supply, points=1, opening_price=100, **rest):
    return dict(name=name, supply=supply, points=points, opening_price=opening_price, **rest)


def bidder(name, eligibility, **rest):
    return dict(name=name, eligibility=eligibility, **rest)


def rules_for(regions, bidders, increment_percent=10, activity_percent=80):
    return {
        "regions": regions,
        "bidders": bidders,
        "increment_percent": increment_percent,
        "activity_percent": activity_percent,
    }


def add(region, blocks):
    return {"type": "add", "region": region, "blocks": blocks}


def reduce(region, blocks, price):
    return {"type": "reduce", "region": region, "blocks": blocks, "price": price}


def switch(source, target, blocks, price):
    return {"type": "switch", "from": source, "to": target, "blocks": blocks, "price": price}


def write(file_name, value):
    with open(file_name, "w") as file:
        file.write(json.dumps(value))
    return file_name


# Returns the report. The program has to succeed, within the time limit in seconds if there is one.
def play(title, rules, rounds=None, plans=None, time_limit=None):
    command = [os.environ["PROGRAM"], write("rules.json", rules)]
    if rounds is not None:
        command += [write("bids.json", rounds)]
    if plans is not None:
        command += ["--plans", write("plans.json", plans)]

    print(f"{title}: ", end="", flush=True)
    started = time.monotonic()
    run = subprocess.run(command, check=True, stdout=subprocess.PIPE, text=True, timeout=time_limit)
    print(f"{time.monotonic() - started:.1f} s")
    return run.stdout
