"""Prints the households that the program is timed on: python3 make_households.py COUNT [filing]"""
import random
import sys

rng = random.Random(2027)
has_filing = sys.argv[2:] == ["filing"]
statuses = [",single"] * 8 + [",joint"] * 7 + [",head"] * 3 + [",separate", ",survivor"]
print("id,weight,income,adults,children" + ",filing" * has_filing)
for number in range(1, int(sys.argv[1]) + 1):
    kind, weight = rng.random(), rng.uniform(0.5, 6.5)
    if kind < 0.03:
        income = 0
    elif kind < 0.04:
        income = -rng.lognormvariate(8, 1.2)
    elif kind < 0.08:
        income, weight = 300_000 * rng.paretovariate(1.5), rng.uniform(0.1, 1)
    else:
        income = rng.lognormvariate(10.82, 0.8)
    dollars = round(income / 1000) * 1000 if income == 0 or rng.random() < 0.2 else f"{income:.2f}"
    filing = rng.choice(statuses) if has_filing else ""
    print(f"{number},{weight:.4f},{dollars},{rng.choice('112223')},{rng.choice('00001123')}{filing}")
