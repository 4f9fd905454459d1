#!/usr/bin/env python3
# Runs the built program, $PROGRAM, on a million years, and compares every figure that it works out
# with a plain version. It runs in an empty folder. Amounts here are in cents.
import os
import random
import subprocess
from decimal import Decimal
from fractions import Fraction
from math import ceil

YEARS = 1_000_000
BILLION = 100_000_000_000
RESERVES = 9 * BILLION
TARGET_PERCENT = 99

# Each layer has its from, to, yearly cap and premium, in billions.
LAYERS = {"A": (2, 4, 3, 3), "B": (4, 8, 8, 2), "C": (8, 20, 12, 1), "D": (5, 30, 20, 5)}
COMBINATIONS = {
    "Top": "C",
    "Upper": "B+C",
    "Tower": "A+B+C",
    "Wide": "A+D",
    "Shares": "A@81+B@66.666667+C@66.666667+D@33.333333",
}


def decimal(cents):
    return f"{cents // 100}.{cents % 100:02}"


def mean(values):
    return decimal((2 * sum(values) + YEARS) // (2 * YEARS))


def percent(years, round_up):
    thousandths = (years * 100_000 + (YEARS - 1 if round_up else 0)) // YEARS
    return f"{thousandths // 1000}.{thousandths % 1000:03}%"


def write(path, header, rows):
    with open(path, "w") as file:
        file.write(header + "\n")
        file.writelines(row + "\n" for row in rows)


def command_for(catalog, *options):
    command = [os.environ["PROGRAM"], catalog, "layers.csv", "combinations.csv"]
    command += ["--years", str(YEARS), "--reserves", decimal(RESERVES)]
    return command + ["--target-percent", str(TARGET_PERCENT), *options]


def run(catalog, *options, piped=None):
    command = command_for(catalog, *options)
    return subprocess.run(command, check=True, input=piped, stdout=subprocess.PIPE, text=True).stdout


def expect_equal(actual, expected):
    if actual != expected:
        raise SystemExit(f"expected {expected}, but got {actual}")


rng = random.Random(1)
floods = [
    (rng.randint(1, YEARS), int(rng.lognormvariate(24, 1.5))) for _ in range(2 * YEARS)
]
rows = (f"{i},{year},{decimal(loss)}" for i, (year, loss) in enumerate(floods))
write("shuffled.csv", "event,year,loss", rows)
floods.sort()
write("sorted.csv", "year,loss", (f"{year},{decimal(loss)}" for year, loss in floods))
rows = (",".join([name, *(f"{n}e9" for n in terms)]) for name, terms in LAYERS.items())
write("layers.csv", "layer,from,to,yearly_cap,premium", rows)
rows = (f"{name},{layers}" for name, layers in COMBINATIONS.items())
write("combinations.csv", "combination,layers", rows)

report = run("sorted.csv")
expect_equal(run("shuffled.csv"), report)

# Each of these is read in another way: from a pipe, with a flood out of order at the very end, and
# with line breaks in quoted cells where the file would be cut.
with open("sorted.csv") as file:
    header, *lines = file.read().splitlines()
expect_equal(run("/dev/stdin", piped="\r\n".join([header, *lines])), report)
write("almost.csv", header, lines[1:] + lines[:1])
expect_equal(run("almost.csv"), report)
write("notes.csv", header + ",note", (line + ',"\n1,1,"' for line in lines))
expect_equal(run("notes.csv"), report)

# However it's read, --floods changes nothing for a whole catalog, and sees a lost last byte.
counted = ["--floods", str(len(floods))]
for catalog in ["sorted.csv", "shuffled.csv", "notes.csv"]:
    with open(catalog) as file:
        text = file.read()
    expect_equal(run(catalog, *counted), report)
    expect_equal(run("/dev/stdin", *counted, piped=text), report)

    with open("cut.csv", "w") as file:
        file.write(text[:-1])
    for name, piped in [("cut.csv", None), ("/dev/stdin", text[:-1])]:
        command = command_for(name, *counted)
        refused = subprocess.run(command, input=piped, capture_output=True, text=True)
        expect_equal((refused.returncode, refused.stdout), (2, ""))
        expect_equal("cut short" in refused.stderr, True)

# The first of two bad rows is reported, whichever core comes to its own first.
write("bad.csv", header, lines[:YEARS] + ["0,5"] + lines[YEARS:] + ["1,x"])
refused = subprocess.run(command_for("bad.csv"), capture_output=True, text=True)
expect_equal((refused.returncode, refused.stdout), (2, ""))
expect_equal(refused.stderr.split(": ")[2], f"line {YEARS + 2}")

cells = {line.split()[0]: line.replace(",", "").split() for line in report.splitlines() if line}

losses = [0] * YEARS
for year, loss in floods:
    losses[year - 1] += loss

payouts = {}
for name, terms in LAYERS.items():
    low, high, cap, _ = (n * BILLION for n in terms)
    paid = payouts[name] = [0] * YEARS
    for year, loss in floods:
        if loss > low:
            paid[year - 1] += min(loss - low, high - low, cap - paid[year - 1])
    chances = [percent(YEARS - paid.count(0), True), percent(paid.count(cap), True)]
    expect_equal(cells[name][5:], [mean(paid), *chances])

passing = []
premiums = {}
for name, layers in COMBINATIONS.items():
    entries = (entry.partition("@") for entry in layers.split("+"))
    shares = {layer: Fraction(share or 100) / 100 for layer, _, share in entries}
    premium = sum(ceil(LAYERS[layer][3] * BILLION * share) for layer, share in shares.items())
    premiums[name] = premium
    recovered = [0] * YEARS
    for layer, share in shares.items():
        top, bottom = share.as_integer_ratio()
        recovered = [cents + paid * top // bottom for cents, paid in zip(recovered, payouts[layer])]
    retained = [loss - paid for loss, paid in zip(losses, recovered)]
    shortfalls = [kept - RESERVES for kept in retained if kept > RESERVES]
    within = YEARS - len(shortfalls)
    is_met = within * 100 >= TARGET_PERCENT * YEARS
    expected = [decimal(premium), mean(recovered), mean(retained), mean(shortfalls), str(within)]
    expect_equal(cells[name][1:], [*expected, percent(within, False), "met" if is_met else "missed"])
    if is_met:
        passing.append((premium, name))

    if name in ["Tower", "Shares"]:
        ledger = run("shuffled.csv", "--ledger", name).splitlines()[1:]
        expect_equal(len(ledger), YEARS)
        expect_equal(run("sorted.csv", "--ledger", name).splitlines()[1:] == ledger, True)
        for year, amounts in enumerate(zip(losses, recovered, retained), start=1):
            expect_equal(ledger[year - 1], ",".join([str(year), *map(decimal, amounts)]))

# The cheapest of all has to miss, or this wouldn't test the target.
expect_equal(cells["Top"][-1], "missed")
expect_equal(cells["Recommended:"][1], min(passing)[1])

# With no tie in premium, --current only adds its line, even for a cover that misses the target.
least, cheapest = min(passing)
recommendation = next(line for line in report.splitlines() if line.startswith("Recommended:"))
for name, premium in premiums.items():
    change = f"Change in premium from {name}: {Decimal(least - premium) / 100:,.2f}"
    line = "No change from the current cover." if name == cheapest else change
    expected = report.splitlines()
    expected.insert(expected.index(recommendation) + 1, line)
    expect_equal(run("sorted.csv", "--current", name).splitlines(), expected)
