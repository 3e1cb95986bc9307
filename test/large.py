#!/usr/bin/env python3
"""Runs the built program on two million households, so that its real vector instructions are
compared with a plain version in another language. The file is 100 copies of one sample, which
leaves the tenths as they were and multiplies every total by exactly 100."""
import collections
import os
import random
import re
import subprocess
import time

SAMPLE, COPIES = 20_000, 100

CURRENT = """
bracket basic 10% above 0
bracket top 35% above 200000
allowance personal 9000 per adult less 2% above 300000
credit child 1500 per child less 5% above 150000
credit energy 120 per household
"""
PROPOSAL = """
bracket basic 10% above 0
bracket top 39.65% above 200000
allowance personal 9500.55 per adult less 2% above 300000
credit child 2000 per child less 5% above 150000 refundable
"""
STEPS = 4


def nearest(ten_thousandths):
    size = (abs(ten_thousandths) + 5000) // 10_000
    return -size if ten_thousandths < 0 else size


def relief(full, rate, above, income):
    return max(full - nearest(max(income - above, 0) * rate), 0)


def tax(step, income, adults, children):
    """The tax in cents once the first `step` provisions are in force."""
    top_rate = 3965 if step >= 1 else 3500
    allowance = relief((950_055 if step >= 2 else 900_000) * adults, 200, 30_000_000, income)
    child = relief((200_000 if step >= 3 else 150_000) * children, 500, 15_000_000, income)
    energy = 0 if step >= 4 else 12_000
    taxable = max(income - allowance, 0)
    owed = nearest(min(taxable, 20_000_000) * 1000 + max(taxable - 20_000_000, 0) * top_rate)
    return max(owed - energy, 0) - child if step >= 3 else max(owed - energy - child, 0)


def decimal(count, places):
    whole, fraction = divmod(abs(count), 10**places)
    return f"{'-' if count < 0 else ''}{whole}.{fraction:0{places}}"


def make_household(rng):
    """A few are too large for a vector lane, in income, weight or size."""
    most_income = rng.choices((1, 30_000_000, 1_100_000_000, 10**14), (50, 900, 49, 1))[0]
    most_weight = rng.choices((30_000_000, 2_100_000_000), (99, 1))[0]
    most_children = rng.choices((4, 25), (99, 1))[0]
    income = rng.randrange(-most_income // 20, most_income)
    return rng.randint(1, most_weight), income, rng.randrange(4), rng.randrange(most_children)


def expected_totals(households):
    weight_at = collections.Counter()
    for weight, income, _, _ in households:
        weight_at[income] += weight
    tenth_at, below, total = {}, 0, sum(weight_at.values())
    for income, weight in sorted(weight_at.items()):
        tenth_at[income] = 10 * (2 * below + weight) // (2 * total)
        below += weight

    # The last row is for all households.
    contributions, revenues, sides = [0] * (STEPS + 1), [], []
    for _ in range(11):
        revenues.append([0, 0, 0])
        sides.append([0, 0])
    for weight, income, adults, children in households:
        paid = [nearest(tax(step, income, adults, children) * weight) * COPIES for step in range(STEPS + 1)]
        gain = paid[0] - paid[STEPS]
        for step in range(STEPS):
            contributions[step] += paid[step] - paid[step + 1]
        contributions[STEPS] += gain
        for row in (tenth_at[income], 10):
            revenues[row] = [a + b for a, b in zip(revenues[row], (paid[0], paid[STEPS], gain))]
            sides[row][gain < 0] += abs(gain)
    return contributions, revenues, sides


def effective_sample(amounts):
    total, squares = COPIES * sum(map(abs, amounts)), COPIES * sum(amount**2 for amount in amounts)
    return (2 * total**2 + squares) // (2 * squares)


def effective_samples(households):
    """Gives the section, line and word of some figures for all households, and each one's sample."""
    weights = [weight for weight, *_ in households]
    before, after = ([tax(step, *rest) for _, *rest in households] for step in (0, STEPS))
    paid_before, paid_after = ([nearest(t * w) for t, w in zip(taxes, weights)] for taxes in (before, after))
    gains = [old - new for old, new in zip(paid_before, paid_after)]
    figures = {
        (0, 0, -1): gains,
        (0, 1, 1): [w for w, old, new in zip(weights, before, after) if new < old],
        (0, 1, -1): [gain for gain in gains if gain > 0],
        (0, 2, 1): [w for w, old, new in zip(weights, before, after) if new > old],
        (0, 2, -1): [gain for gain in gains if gain < 0],
        (2, -1, -4): paid_before,
        (2, -1, -3): paid_after,
    }
    return {place: effective_sample(amounts) for place, amounts in figures.items()}


def cents_by_row(table):
    rows = [re.findall(r"-?\$[\d,.]+", line) for line in table.splitlines()[2:]]
    return [[int(re.sub(r"[$,.]", "", cell)) for cell in row] for row in rows]


rng = random.Random(1)
households = [make_household(rng) for _ in range(SAMPLE)]
rows = "".join(f"{decimal(w, 4)},{decimal(i, 2)},{a},{c}\n" for w, i, a, c in households)
files = {"sample": "weight,income,adults,children\n" + rows * COPIES, "current": CURRENT, "proposal": PROPOSAL}
for name, text in files.items():
    with open(name, "w") as file:
        file.write(text)

start = time.monotonic()
report = subprocess.check_output([os.environ["PROGRAM"], *files], text=True)
print(f"{SAMPLE * COPIES:,} households took {time.monotonic() - start:.2f} s")

contributions, revenues, sides = expected_totals(households)
summary, provision_table, revenue_table, winners_table, _ = report.split("\n\n")
assert f"The sample of {SAMPLE * COPIES:,} " in summary, report
assert [row[0] for row in cents_by_row(provision_table)] == contributions, report
assert [row[-4:-1] for row in cents_by_row(revenue_table)] == revenues, report
assert cents_by_row(winners_table) == sides, report

# A mark appears just when the minimum passes the figure's effective sample.
for (section, line, word), sample in effective_samples(households).items():
    for minimum in (sample, sample + 1):
        text = subprocess.check_output([os.environ["PROGRAM"], *files, f"--min-sample={minimum}"], text=True)
        figure = text.split("\n\n")[section].splitlines()[line].split()[word]
        assert figure.startswith("*") == (minimum > sample), (figure, minimum, sample)

# In order of income, the first pieces of the file are no guide to where the tenths start.
ranked = sorted(zip(households, rows.splitlines(keepends=True)), key=lambda pair: pair[0][1])
with open("sample", "w") as file:
    file.write("weight,income,adults,children\n" + "".join(row * COPIES for _, row in ranked))
assert subprocess.check_output([os.environ["PROGRAM"], *files], text=True) == report
