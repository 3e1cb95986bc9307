#!/usr/bin/env python3
"""Runs the built program on proposals of 2,000 provisions, such as a script might write to stand
for a smooth curve of rates. Each takes about a second."""
import os
import subprocess

COUNT = 2000


def check(current, proposal, cost):
    files = {"sample": "weight,income,adults,children\n1,50000,1,0\n", "current": current, "proposal": proposal}
    for name, text in files.items():
        with open(name, "w") as file:
            file.write(text)

    report = subprocess.check_output([os.environ["PROGRAM"], *files], text=True, timeout=20)
    verb = "raises" if cost < 0 else "costs"
    assert report.startswith(f"The proposal {verb} *${abs(cost):,}.00.\n"), report[:200]


def rules(form, size):
    return "".join(form.format(at=at, size=size, start=500 * at) + "\n" for at in range(COUNT))


# Each kind is added, changed and repealed. The cost is that of making them all one larger.
FLAT, NO_TAX = "bracket flat 10% above 0\n", "# no tax\n"
for form, base, cost in [
    ("bracket r{at} {size}% above {start}", NO_TAX, -500),
    ("allowance r{at} {size} per adult", FLAT, 200),
    ("credit r{at} {size} per adult", FLAT, 2000),
    ("credit r{at} {size} per adult refundable", NO_TAX, 2000),
]:
    small, large = base + rules(form, 1), base + rules(form, 2)
    check(base, small, cost)
    check(small, large, cost)
    check(small, base, -cost)
