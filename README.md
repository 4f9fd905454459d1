# Flood Cover Layer Pricer

`flood-cover` runs a catalog of simulated floods through proposed reinsurance layers. It shows what
each layer is expected to pay and what risk each combination leaves to the pool, and recommends the
combination with the lowest premium that keeps enough years within the pool's reserves.

## Running it

    stet build -o tmp/flood-cover
    tmp/flood-cover sample/floods.csv sample/layers.csv sample/combinations.csv \
      --years 100 --reserves 8000 --target-percent 99

```text
Catalog: 108 floods in 100 years
Target: 99% of years (99) within reserves of 8,000.00

Layer       From         To  Yearly cap  Premium  Expected payout     Pays  Exhausted
Low     2,000.00   4,000.00    2,000.00   640.00           258.51  23.000%     7.000%
Middle  4,000.00   7,000.00    6,000.00   410.00           141.26   7.000%     0.000%
High    7,000.00  12,000.00    5,000.00   230.00            87.39   3.000%     0.000%
Wide    4,000.00  12,000.00    8,000.00   700.00           228.65   7.000%     0.000%

                        Expected  Expected   Expected  Years within     Share
Combination   Premium  recovered  retained  shortfall      reserves  of years  Target
(no cover)       0.00       0.00  1,719.94      85.18            95   95.000%  missed
Top only       230.00      87.39  1,632.55      27.79            98   98.000%  missed
Upper two      640.00     228.65  1,491.29       0.00           100  100.000%     met
One policy     700.00     228.65  1,491.29       0.00           100  100.000%     met
Full tower   1,280.00     487.16  1,232.78       0.00           100  100.000%     met

Recommended: Upper two (Middle + High), for a premium of 640.00
```

| Column | What it is |
|-|-|
| Expected … | The mean over all the years, including those with no floods |
| Pays | The share of years in which the layer pays anything |
| Exhausted | The share of years in which it pays its whole yearly cap |
| Expected shortfall | The mean of how far the retained loss goes over the reserves, with 0 for a year within them |

To list each year's loss, recovered and retained amounts as CSV, name a combination with `--ledger`:

    tmp/flood-cover sample/floods.csv sample/layers.csv sample/combinations.csv \
      --years 100 --reserves 8000 --target-percent 99 --ledger "Upper two"

It exits with 0 for a recommendation or a ledger, 1 if no combination meets the target, 2 for bad
arguments or input, and 3 if output was lost.

## Input
The three files are CSV with a header, and their columns may be in any order. Amounts are in any one
unit, have at most two decimals, and may be written as `2.5e9`.

| File | Columns | A row is |
|-|-|-|
| Catalog | `year`, `loss` | One flood's whole loss. Years run from 1 to `--years`, in any order. |
| Layers | `layer`, `from`, `to`, `yearly_cap`, `premium` | A quote. For each flood it pays the part of the loss between `from` and `to`, so `to - from` is its event cap. |
| Combinations | `combination`, `layers` | A name, and layers that don't overlap, as in `Middle+High` |

## Speed
These are for ten million years with 100 million floods (2.9 GB, already in the system's cache), 100
layers and 2,000 combinations, on four cores with AVX-512. With only AVX2, a report takes up to
twice as long. `slow/renewal.sh` makes that study and times it.

| The catalog is in order of | Report | Ledger, to a file |
|-|-|-|
| Years | 0.34 s and 14 MB | 0.53 s and 95 MB |
| Event ids | 0.57 s and 91 MB | 0.65 s and 94 MB |

- A report on a catalog in order of its years is priced as it's read. Otherwise the program keeps
  about 5 bytes for each year, and 8 for each flood that's large enough for a layer to pay.
- Rows are read fastest from a file, with no quotes or exponents. Quoted cells take about three
  times as long, and a pipe about four.

## What's proved
- For one flood, a layer owes exactly the part of the loss between its two amounts, and so never
  more than its event cap. No yearly payout from the vector code is above the yearly cap.
- A combination's layers never overlap, and together never owe more for a flood than was lost. Its
  premium is the sum of theirs.
- Given each combination's premium and its count of years within the reserves, the one that's chosen
  meets the target with nothing rounded, and no cheaper one does. One is chosen if any meets it.
- The vector sums and threshold counts behind the layers' rows and the row "(no cover)" are exact
  for the amounts that they're given.

## What's only tested or checked
- Adding floods up by year and laying them out in lanes, and so each year's payouts.
- Each combination's shortfall and its count of years within the reserves, which the choice rests
  on. Tests compare those and the payouts to the cent with a plain version (src/plain.tests), and
  test/large.py does so for a million years.
- That recovered and retained amounts add up to each year's loss. A ledger's retained amount is the
  loss less what was recovered. Every row is checked as it's written, so that neither is negative,
  and tests compare both with the plain version.
- Reading the files, and writing the report and the ledger. The fast catalog readers are compared
  with the CSV library.
