"""Prints made-up households as CSV: python3 make_households.py COUNT"""
import random
import sys

count = int(sys.argv[1])
rng = random.Random(2027)
print("id,weight,income,adults,children")
for number in range(1, count + 1):
    # As in a real survey, high incomes are oversampled and given small weights.
    if rng.random() < 0.04:
        income, weight = 300_000 * rng.paretovariate(1.5), rng.uniform(0.1, 0.4)
    else:
        income, weight = rng.lognormvariate(10.9, 0.8) - 4000, rng.uniform(0.5, 1.5)
    adults = rng.choice((1, 1, 2, 2, 2, 3))
    children = rng.choice((0, 0, 0, 0, 1, 1, 2, 3))
    print(f"{number},{weight * 2_500_000 / count:.2f},{income:.2f},{adults},{children}")
