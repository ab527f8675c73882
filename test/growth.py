#!/usr/bin/env python3
"""Checks that the built program, $PROGRAM, doesn't slow down much faster than its data grows.

It compares one large run with eight that are an eighth of its size. It only counts the processor's
time, so that neither the machine's speed nor its disk matters.
"""
import os
import resource
import shutil
import subprocess
from datetime import date, timedelta

PARTS = 8
MAX_SLOWDOWN = 3  # Work that's in step with the data gives about 1, and its square gives 8.


def write_data(customers=1, products=4, audience="customer", scope="product", days=0):
    """Each customer has a contract with five tiers on each product.

    They each have a group to themselves, and each product a category, which the contract may name.
    Those that it doesn't name each get a warning. On each of the first `days` days, each product's
    list price and cost change. Some of those changes start a new period, and others just a new line.
    """
    files = {
        "catalog": ["product,name,category,case_size,cost,list_price"]
        + [f"P{p},Product,P{p},6,10.00,30.00" for p in range(products)],
        "customers": ["customer,name,groups"] + [f"shop{c},Shop,shop{c}" for c in range(customers)],
        "contracts": [f"id,{audience},{scope},price,min_cases"]
        + [f"C{c},shop{c},P{p},{25 - tier},{1 + 10 * tier}"
           for c in range(customers) for p in range(products) for tier in range(5)],
        "discounts": ["id,kind"],
        "combinations": ["kinds"],
        "changes": [f"{scope},from,list_price,cost_percent"]
        + [f"P{p},{date(2027, 1, 1) + timedelta(day)},{[24, 30, 31][day % 3]},{[1, -1][day % 2]}"
           for day in reversed(range(days)) for p in range(products)],
    }
    os.makedirs("growth", exist_ok=True)
    for name, lines in files.items():
        with open(f"growth/{name}.csv", "w") as file:
            file.write("\n".join(lines) + "\n")


def seconds_for(runs, **shape):
    write_data(**shape)
    before = resource.getrusage(resource.RUSAGE_CHILDREN).ru_utime
    for _ in range(runs):
        subprocess.run([os.environ["PROGRAM"], "growth", "--from=2027-01-01", "--to=2099-12-31",
                        "--out=growth/out"], check=True, capture_output=True)
        shutil.rmtree("growth/out")
    return resource.getrusage(resource.RUSAGE_CHILDREN).ru_utime - before


slowdowns = []
for rows, count, naming in [
    ("customers", 4000, {"audience": "customer"}),
    ("customers", 4000, {"audience": "group"}),
    ("products", 16000, {"scope": "product"}),
    ("products", 16000, {"scope": "category"}),
    ("products", 8000, {"scope": "product", "days": 3}),
    ("products", 8000, {"scope": "category", "days": 3}),
    ("days", 16000, {"products": 2}),
]:
    together = seconds_for(1, **{rows: count}, **naming)
    slowdowns.append(together / seconds_for(PARTS, **{rows: count // PARTS}, **naming))
    print(f"{rows}, {naming}: {slowdowns[-1]:.1f} times as long together as in {PARTS} parts")
assert max(slowdowns) < MAX_SLOWDOWN
