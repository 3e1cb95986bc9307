#!/usr/bin/env python3
"""Runs the built program on a proposal of 2,000 provisions, such as a script might write to stand
for a smooth curve of rates. It takes about a second."""
import os
import subprocess

COUNT = 2000

files = {
    "sample": "weight,income,adults,children\n1,50000,1,0\n",
    "current": "".join(f"bracket r{at} 10% above {at * 500}\n" for at in range(COUNT)),
    "proposal": "".join(f"bracket r{at} 11% above {at * 500}\n" for at in range(COUNT)),
}
for name, text in files.items():
    with open(name, "w") as file:
        file.write(text)

report = subprocess.check_output([os.environ["PROGRAM"], *files], text=True, timeout=20)
assert report.startswith("The proposal raises *$500.00.\n"), report[:200]
