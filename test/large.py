#!/usr/bin/env python3
"""Runs sales far larger than a real one through the built program, $PROGRAM."""
import datetime
import decimal
import json
import os
import subprocess


def day(number):
    return str(datetime.date(2026, 1, 1) + datetime.timedelta(days=number))


def revise(stands, volume, price, surveys, register, found=lambda visit: visit + 1):
    lot = {"species": "spruce", "grade": "A", "volume": volume, "price": price}
    sale = {
        "as_of": day(9000),
        "grades": ["A", "B"],
        "contract": {
            "signed": day(0),
            "risk_passes": "at_felling",
            "salvage_days": 9000,
            "stands": [{"name": f"s{n}", "cut_by": day(9000), "lots": [lot]} for n in range(stands)],
        },
        "salvage_prices": [{"species": "spruce", "grade": "B", "price": 60}],
        "register": [
            {"name": f"r{n}", "status": "available",
             "stock": [{"species": "spruce", "grade": "A", "volume": 7}]}
            for n in range(register)
        ],
        # Unless `found` says otherwise, each survey finds one more cubic metre than the last.
        "surveys": [
            {"stand": f"s{n}", "date": day(visit),
             "damage": [{"species": "spruce", "grade": "A", "now": "B", "volume": found(visit)}]}
            for n in range(stands) for visit in range(surveys)
        ],
    }
    command = [os.environ["PROGRAM"], "--json"]
    return subprocess.run(command, input=json.dumps(sale), capture_output=True, text=True)


def price_of(run):
    assert run.returncode == 0, run.stderr
    return json.loads(run.stdout, parse_float=decimal.Decimal)["price"]


# Many stands, and then one stand with a very long history.
price = price_of(revise(stands=5000, volume=100, price=100, surveys=20, register=20000))
assert price["change"] == 5000 * 20 * (100 - 40), price
price = price_of(revise(stands=1, volume=10000, price=100, surveys=5000, register=0))
assert price["change"] == -5000 * 40, price

# Each survey finds less than the last, and so corrects every earlier one.
run = revise(stands=10, volume=10000, price=100, surveys=9000, register=0,
             found=lambda visit: 9000 - visit)
assert price_of(run)["change"] == 10 * -40, run.stdout

# The largest lots there can be, up to a total that no longer fits.
price = price_of(revise(stands=9000, volume=10**6, price=10**7, surveys=0, register=0))
assert price["revised"] == 9000 * 10**13, price
run = revise(stands=10000, volume=10**6, price=10**7, surveys=0, register=0)
assert run.returncode == 1 and "too large" in run.stderr, run.stderr
