#!/usr/bin/env python3
"""Runs the built program on forty million households with statuses, under the rules in
examples/statuses, and compares its totals with a plain version that reads those rules itself.
The file is 2,000 copies of one sample, which multiplies every total by exactly 2,000."""
import os
import random
import re
import subprocess
import time
from decimal import Decimal

SAMPLE, COPIES = 20_000, 2000
STATUSES = ["single", "joint", "separate", "head", "survivor"]
CHANGES = [("bracket", "top"), ("credit", "earned"), ("credit", "child")]
EXAMPLE = os.path.join(os.path.dirname(__file__), "..", "examples", "statuses")
RULES = [os.path.join(EXAMPLE, name) for name in ("current.rules", "proposal.rules")]


def nearest(ten_thousandths):
    size = (abs(ten_thousandths) + 5000) // 10_000
    return -size if ten_thousandths < 0 else size


def hundredths(word):
    return int(Decimal(word.rstrip("%")) * 100)


def after(words, key, distance=1):
    return words[words.index(key) + distance]


def covers(words, children, filing):
    if "for" in words and filing not in after(words, "for").split(","):
        return False
    count = after(words, "with") if "with" in words else "0+"
    return children >= int(count[:-1]) if count.endswith("+") else children == int(count)


def worth(words, income, adults, children):
    def share(key):
        return nearest(max(income - hundredths(after(words, key, 3)), 0) * hundredths(after(words, key)))

    whole = hundredths(words[2]) * {"household": 1, "adult": adults, "child": children}[words[4]]
    if "less" in words:
        whole = max(whole - share("less"), 0)
    return min(whole, share("rising")) if "rising" in words else whole


def tax(lines, income, adults, children):
    def total(kind, is_refundable):
        chosen = [words for words in lines if words[0] == kind and ("refundable" in words) == is_refundable]
        return sum(worth(words, income, adults, children) for words in chosen)

    untaxed, exact = income - total("allowance", False), 0
    brackets = [(hundredths(words[4]), hundredths(words[2])) for words in lines if words[0] == "bracket"]
    for above, rate in sorted(brackets, reverse=True):
        exact += max(untaxed - above, 0) * rate
        untaxed = min(untaxed, above)
    return max(nearest(exact) - total("credit", False), 0) - total("credit", True)


def revenue(lines, households):
    own = {
        (children, filing): [words for words in lines if covers(words, children, filing)]
        for children, filing in {household[3:] for household in households}
    }
    return COPIES * sum(
        nearest(tax(own[children, filing], income, adults, children) * weight)
        for weight, income, adults, children, filing in households
    )


def make_household(rng):
    """A few have too many children for a vector lane."""
    income = rng.randrange(-100_000, rng.choice((3_000_000, 10_000_000, 100_000_000)))
    children = rng.randrange(rng.choices((5, 256), (999, 1))[0])
    return rng.randint(1, 99_999), income, rng.randrange(1, 4), children, rng.choice(STATUSES)


def row(rng, weight, income, adults, children, filing):
    cell = rng.choice(("{}", '"{}"', " {} ")).format(filing)
    return f"{Decimal(weight).scaleb(-4)},{Decimal(income).scaleb(-2)},{adults},{children},{cell}\n"


def cents_in(text):
    return [int(re.sub(r"[$,.]", "", cell)) for cell in re.findall(r"-?\$[\d,.]+", text)]


rng = random.Random(1)
households = [make_household(rng) for _ in range(SAMPLE)]
rows = "".join(row(rng, *household) for household in households)
with open("sample", "w") as file:
    file.write("weight,income,adults,children,filing\n")
    file.writelines([rows] * COPIES)

start = time.monotonic()
report = subprocess.check_output([os.environ["PROGRAM"], "sample", *RULES], text=True)
print(f"{SAMPLE * COPIES:,} households took {time.monotonic() - start:.2f} s")
os.remove("sample")

current, proposal = ([line.split() for line in open(path)] for path in RULES)
revenues = []
for step in range(len(CHANGES) + 1):
    kept = [words for words in current if tuple(words[:2]) not in CHANGES[:step]]
    made = [words for words in proposal if tuple(words[:2]) in CHANGES[:step]]
    revenues.append(revenue(kept + made, households))

cost = revenues[0] - revenues[-1]
summary, provision_table, revenue_table, *_ = report.split("\n\n")
assert f"The sample of {SAMPLE * COPIES:,} " in summary, report
assert cents_in(provision_table) == [a - b for a, b in zip(revenues, revenues[1:])] + [cost], report
assert cents_in(revenue_table)[-4:-1] == [revenues[0], revenues[-1], cost], report
