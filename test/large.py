#!/usr/bin/env python3
"""Runs sales far larger than a real one through the built program, $PROGRAM."""
import datetime
import decimal
import json
import os
import subprocess


def day(number):
    return str(datetime.date(2026, 1, 1) + datetime.timedelta(days=number))


def sale_of(stands, volume, price, surveys, register, found=lambda visit: visit + 1):
    lot = {"species": "spruce", "grade": "A", "volume": volume, "price": price}
    return {
        "as_of": day(9000),
        "grades": ["A", "B"],
        "contract": {
            "signed": day(0),
            "risk_passes": "at_felling",
            "salvage_days": 9000,
            "stands": [{"name": f"s{n}", "cut_by": day(9000), "lots": [lot]} for n in range(stands)],
        },
        "salvage_prices": [{"species": "spruce", "grade": "B", "price": 60}],
        "register": [
            {"name": f"r{n}", "status": "available",
             "stock": [{"species": "spruce", "grade": "A", "volume": 7}]}
            for n in range(register)
        ],
        # Unless `found` says otherwise, each survey finds one more cubic metre than the last.
        "surveys": [
            {"stand": f"s{n}", "date": day(visit),
             "damage": [{"species": "spruce", "grade": "A", "now": "B", "volume": found(visit)}]}
            for n in range(stands) for visit in range(surveys)
        ],
    }


def revise(**sizes):
    return run_on(sale_of(**sizes))


def run_on(sale):
    command = [os.environ["PROGRAM"], "--json"]
    return subprocess.run(command, input=json.dumps(sale), capture_output=True, text=True)


def price_of(run):
    assert run.returncode == 0, run.stderr
    return json.loads(run.stdout, parse_float=decimal.Decimal)["price"]


# Many stands, and then one stand with a very long history.
price = price_of(revise(stands=5000, volume=100, price=100, surveys=20, register=20000))
assert price["change"] == 5000 * 20 * (100 - 40), price
price = price_of(revise(stands=1, volume=10000, price=100, surveys=5000, register=0))
assert price["change"] == -5000 * 40, price

# Each survey finds less than the last, and so corrects every earlier one.
run = revise(stands=10, volume=10000, price=100, surveys=9000, register=0,
             found=lambda visit: 9000 - visit)
assert price_of(run)["change"] == 10 * -40, run.stdout

# The largest lots there can be, up to a total that no longer fits.
price = price_of(revise(stands=9000, volume=10**6, price=10**7, surveys=0, register=0))
assert price["revised"] == 9000 * 10**13, price
run = revise(stands=10000, volume=10**6, price=10**7, surveys=0, register=0)
assert run.returncode == 1 and "too large" in run.stderr, run.stderr


def accept(stand, replaces, volume, on=0):
    return {"date": day(on), "stand": stand, "replaces": replaces, "species": "spruce", "grade": "A",
            "cut_as": "A", "volume": volume, "price": 100, "cut_by": day(9000 - on)}


def attack(stand, on, volume):
    return {"stand": stand, "date": day(on),
            "damage": [{"species": "spruce", "grade": "A", "now": "B", "volume": volume}]}


# Each stand is answered with two acceptances that are then attacked, and with ten declines.
sale = sale_of(stands=5000, volume=100, price=100, surveys=20, register=30000)
sale["acceptances"] = [accept(f"r{n}", f"s{n // 2}", 7) for n in range(10000)]
sale["surveys"] += [attack(f"r{n}", 30, 1) for n in range(10000)]
sale["declines"] = [{"replaces": f"s{n // 10}", "species": "spruce", "grade": "A",
                     "stand": f"r{10000 + n // 9}"} for n in range(50000)]
price = price_of(run_on(sale))
assert price["accepted"] == 70000 * 100 and price["change"] == 5000 * 22 * (100 - 40), price

# One stock has 10,000 acceptances on 2,000 days, and then 2,000 surveys.
sale = sale_of(stands=1, volume=10000, price=100, surveys=0, register=1)
sale["register"][0]["stock"][0]["volume"] = 10000
sale["acceptances"] = [accept("r0", "s0", 1, on=n % 2000) for n in range(10000)]
sale["surveys"] = [attack("r0", 2000 + n, 5 * (n + 1)) for n in range(2000)]
assert price_of(run_on(sale))["change"] == 10000 * 60

# A surplus can be more than any one line may hold.
sale = sale_of(stands=1, volume=1, price=100, surveys=0, register=3)
for stand in sale["register"]:
    stand["stock"][0]["volume"] = 10**6
sale["acceptances"] = [accept(f"r{n}", "s0", 10**6) for n in range(3)]
run = run_on(sale)
assert json.loads(run.stdout)["surpluses"][0]["volume"] == 3 * 10**6, run.stderr


def extend(stand, on, days):
    return {"stand": stand, "date": day(on), "cut_by": day(on + days)}


# Salvage is due on the day it's found, but each day's extension keeps the buyer in time for the next.
for stands, surveys in [(5000, 20), (1, 5000)]:
    sale = sale_of(stands=stands, volume=10000, price=100, surveys=surveys, register=0)
    sale["contract"]["salvage_days"] = 0
    sale["extensions"] = [extend(f"s{n}", on, 1) for n in range(stands) for on in range(surveys)]
    run = run_on(sale)
    assert price_of(run)["change"] == stands * surveys * -40, run.stdout
    assert [due["cut_by"] for due in json.loads(run.stdout)["salvage_deadlines"]] == [day(surveys)] * stands
