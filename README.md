# Flood Cover Layer Pricer

A flood insurance pool buys insurance of its own, called reinsurance, against its worst years.
`flood-cover` helps it choose what to buy. It runs many simulated years of floods through the cover
that's on offer, and recommends the cheapest that keeps enough years within the pool's reserves.

- The **catalog** lists the simulated floods, each with its year and its loss.
- A **layer** is a quote to pay the part of each flood's loss that lies between two amounts. A layer
  from 4,000 to 7,000 pays nothing for a flood of 3,000, and 1,000 for a flood of 5,000. It never
  pays more than 3,000 for one flood, which is its **event cap**.
- A layer's **yearly cap** is the most that it pays for all of a year's floods, and its **premium**
  is its price.
- A **combination** is a set of layers that the pool could buy together.
- The pool **recovers** what its layers pay, and **retains** the rest of the loss.
- A year is within the **reserves** if the pool retains no more than that amount. Premiums don't
  come out of the reserves, since the pool pays them from its yearly income.
- The **target** is the percentage of years that have to be within the reserves.

## Running it
This builds the program, and compares four combinations over the hundred years in sample/. The pool
has reserves of 8,000, and wants to stay within them in 99% of years. `--floods` is optional, and
checks that the catalog has all 108 of its floods.

    stet build -o tmp/flood-cover
    tmp/flood-cover sample/floods.csv sample/layers.csv sample/combinations.csv \
      --years 100 --floods 108 --reserves 8000 --target-percent 99

```text
Catalog: 108 floods in 100 years
Target: 99% of years (99) within reserves of 8,000.00

Layer       From         To  Yearly cap  Premium  Expected payout     Pays  Exhausted
Low     2,000.00   4,000.00    2,000.00   640.00           258.51  23.000%     7.000%
Middle  4,000.00   7,000.00    6,000.00   410.00           141.26   7.000%     0.000%
High    7,000.00  12,000.00    5,000.00   230.00            87.39   3.000%     0.000%
Wide    4,000.00  12,000.00    8,000.00   700.00           228.65   7.000%     0.000%

                        Expected  Expected   Expected  Years within     Share
Combination   Premium  recovered  retained  shortfall      reserves  of years  Target
(no cover)       0.00       0.00  1,719.94      85.18            95   95.000%  missed
Top only       230.00      87.39  1,632.55      27.79            98   98.000%  missed
Upper two      640.00     228.65  1,491.29       0.00           100  100.000%     met
One policy     700.00     228.65  1,491.29       0.00           100  100.000%     met
Full tower   1,280.00     487.16  1,232.78       0.00           100  100.000%     met

Recommended: Upper two (Middle + High), for a premium of 640.00
```

Top only is the cheapest, but it keeps just 98 years within the reserves, so Upper two is
recommended.

| Column | What it is |
|-|-|
| Expected … | The mean over all the years, including those with no floods |
| Pays | The share of years in which the layer pays anything |
| Exhausted | The share of years in which it pays its whole yearly cap |
| Expected shortfall | The mean of how far the retained loss goes over the reserves, with 0 for a year within them |

To list each year's loss, recovered and retained amounts as CSV, name a combination with `--ledger`:

    tmp/flood-cover sample/floods.csv sample/layers.csv sample/combinations.csv \
      --years 100 --floods 108 --reserves 8000 --target-percent 99 --ledger "Upper two"

A target of 99% is written as `99`. One that's above 0 and at most 1 is refused, since it was
probably meant as a fraction. An option with a value may only be given once.

It exits with 0 for a recommendation or a ledger, 1 if no combination meets the target, 2 for bad
arguments or input, and 3 if output was lost.

### At a renewal
Propose the cover that the pool already has, at this year's quotes, and give its exact name to
`--current`. If it meets the target, it's preferred to any combination that costs the same or more,
even a safer one. A saving of one cent is still a saving.

    tmp/flood-cover sample/floods.csv sample/layers.csv sample/combinations.csv \
      --years 100 --floods 108 --reserves 8000 --target-percent 99 --current "One policy"

```text
Recommended: Upper two (Middle + High), for a premium of 640.00
Change in premium from One policy: -60.00
```

The change is the recommended premium less the current one's. If the current cover is recommended,
that line reads `No change from the current cover.` One that misses the target is never recommended,
so the change can also be a rise. With `--ledger`, the name is checked and the ledger is the same.

## Input
The three files are CSV with a header, and their columns may be in any order. Amounts are in any one
unit, have at most two decimals, and may be written as `2.5e9`.

Write no separator between thousands. In the layers' `from`, `to`, `yearly_cap` and `premium`, and
in `--reserves`, an amount is refused if it has exactly three digits after its point and no
exponent, since `1.200` could mean 1,200. `1.20`, `1.2000` and `1.200e3` are accepted. In shares,
the target and the catalog, a point is always a decimal point.

| File | Columns | A row is |
|-|-|-|
| Catalog | `year`, `loss` | One flood's whole loss. Years run from 1 to `--years`, in any order. |
| Layers | `layer`, `from`, `to`, `yearly_cap`, `premium`, and optionally `share_percent` | One layer's name and terms. |
| Combinations | `combination`, `layers` | A name, and the layers that it buys, as in `Middle@40+High`. One with layers can't be named `(no cover)`. |

### The catalog's other columns
The years must be equally likely. A catalog is refused if it has a column whose name is `rate`,
`frequency` or `probability`, or ends in `weight`, whatever its cells hold. Case and surrounding
spaces are ignored.

Other columns are ignored, so weights under another name go unseen, and rows that share an event id
are separate floods. A flood that's split by region has to be added up first.

### Shares of a layer
The pool can buy a share of a layer, which is a percentage of the whole, above 0 and at most 100. It
has at most six decimals, and may end in `%`. `share_percent` is the share that a reinsurer offers,
and without that column each offers 100. The other columns are those of the whole layer, as the
market quotes them.

```text
layer,from,to,yearly_cap,premium,share_percent
North,4000,7000,6000,410,40
South,4000,7000,3000,380,50
Bond,4000,12000,8000,700,25
High,7000,12000,5000,230,100
```

In a combination, `North` buys all that's offered, and `South@35` buys 35% of the whole layer. An
entry that is exactly a layer's name means that layer, even if it has an `@`. Layers may overlap, so
long as the shares bought add up to at most 100 on every part of a loss.

```text
combination,layers
Top only,High
Full panel,North+South@35+Bond+High@75
Lean panel,North+Bond+High@75
```

Each layer sees each flood's whole loss. The pool recovers its share of the layer's whole payout for
the year, rounded down to the cent, and pays its share of the premium, rounded up.

    tmp/flood-cover sample/floods.csv sample/share-layers.csv sample/share-combinations.csv \
      --years 100 --floods 108 --reserves 8000 --target-percent 99

```text
Catalog: 108 floods in 100 years
Target: 99% of years (99) within reserves of 8,000.00

Layer      From         To  Yearly cap  Premium  Expected payout    Pays  Exhausted  Offered
North  4,000.00   7,000.00    6,000.00   410.00           141.26  7.000%     0.000%      40%
South  4,000.00   7,000.00    3,000.00   380.00           141.26  7.000%     3.000%      50%
Bond   4,000.00  12,000.00    8,000.00   700.00           228.65  7.000%     0.000%      25%
High   7,000.00  12,000.00    5,000.00   230.00            87.39  3.000%     0.000%     100%

                       Expected  Expected   Expected  Years within     Share
Combination  Premium  recovered  retained  shortfall      reserves  of years  Target
(no cover)      0.00       0.00  1,719.94      85.18            95   95.000%  missed
Top only      230.00      87.39  1,632.55      27.79            98   98.000%  missed
Full panel    644.50     228.65  1,491.29       0.00           100  100.000%     met
Lean panel    511.50     179.21  1,540.73       4.71            98   98.000%  missed

Recommended: Full panel (40% of North + 35% of South + 25% of Bond + 75% of High), for a premium of 644.50

Layer  Bought  Yearly cap  Premium  Expected payout
North     40%    2,400.00   164.00            56.50
South     35%    1,050.00   133.00            49.44
Bond      25%    2,000.00   175.00            57.16
High      75%    3,750.00   172.50            65.54
```

The first table still describes whole layers. The last is for the broker to place the recommended
combination from, and all of its amounts are for the shares bought.

### Is the catalog whole?
A year with no rows is a quiet one, so a catalog that has lost floods makes the pool look safer.
Give `--floods` the number of floods that the model exported. The catalog, from a file or a pipe, is
then refused if it has more or fewer, or if its last byte isn't LF, since a cut inside the last row
can leave the right count and a smaller loss. Each row is one flood, even if its loss is 0. The
header and empty lines aren't floods.

Without `--floods`, a cut goes unseen, and the last row needs no line end. Nothing can tell that
`--years` is too large, and the extra years count as quiet ones.

## Speed and memory
The table is for ten million years with 100 million floods (2.9 GB, already in the system's cache),
100 layers and 2,000 combinations, on four cores with AVX-512. With only AVX2, a report takes up to
twice as long, or a little more with shares. `slow/renewal.sh` makes that study and times it.

| The combinations buy | The catalog is in order of | Report | Ledger, to a file |
|-|-|-|-|
| 2 to 6 whole layers | Years | 0.20 s and 14 MB | 0.37 s and 100 MB |
| 2 to 6 whole layers | Event ids | 0.52 s and 94 MB | 0.60 s and 91 MB |
| Shares of 4 to 12 layers | Years | 0.60 s and 24 MB | 0.34 s and 96 MB |
| Shares of 4 to 12 layers | Event ids | 0.83 s and 99 MB | 0.45 s and 94 MB |

A share is rounded in each year, so a report's time grows with the number of different pairs of a
layer and a share. The study with shares has about 4,900.

Rows are read fastest from a file, with no quotes or exponents. Quotes in other columns take about
three times as long. Quotes, spaces or exponents in the years or losses take five to ten times as
long, and a pipe four to seven.

A report on a file in order of its years is priced as it's read. Otherwise the program keeps each
year's loss, and every flood that's large enough for a layer to pay. Ten million such floods in ten
million years take about 170 MB. Very large losses take more room, and with losses of two trillion
the same catalog takes about 225 MB.

## What's proved
The proofs compare the fast code with plain rules for one year, which are in src/rules.stet. They
start from the input as it was read and end at the numbers to be printed, and they take gathering
the floods, pricing them and choosing a combination one step at a time. They're about runs that
finish, so they don't rule out a panic or a refusal. Within those limits, the three promises of
SPEC.md are proved.

1. **What's recovered and what's retained add up to each year's loss, and match the plain rules.**
   Neither is negative. Each row of a ledger, and every total behind the report's tables, is what
   the rules give, to the cent.
2. **No layer pays beyond its event cap or its yearly cap.** It pays the same as it would if the
   floods were settled one at a time.
3. **A combination that misses the target is never recommended,** however narrow the miss. One is
   recommended if any meets the target, and no cheaper one meets it.

These are proved too.

- **Floods.** Each step that gathers floods counts every one that it's handed once, in its own year,
  and a year's floods are priced together however the cores divide the work. With `--floods`, no
  report or ledger is made unless the program counted exactly that many. That option's check also
  refuses a missing final LF, and nothing else.
- **Shares.** A combination never buys a layer twice, or more than 100% of any part of a loss. The
  pool recovers its share of a layer's yearly payout rounded down, and pays its share of the premium
  rounded up. Larger shares of the same layers never raise what it retains.
- **Renewals.** A current cover that meets the target is recommended unless a cheaper one is. Naming
  it changes no total, nor the premium that's recommended.
- **Names.** A combination that has layers is never named exactly "(no cover)".

A few rules are checked on every run, and only a bug could break one, which would stop the program
with a panic. Each row of a ledger has to add up, and no recovered or retained amount may be
negative. No layer is priced if a flood that it would pay for may have been left out, and neither
is a negative loss, a year outside the catalog or a share above what's offered.

## What's only tested
**Reading** the options and the three files is only tested. That includes counting the catalog's
rows, finding its last byte, accepting valid input and refusing bad input with the right message.
The fast readers are compared with the CSV library on damaged rows, and catalogs are cut at every
byte and changed during a run.

**The links between the proved steps** are only tested. The tests check that each row is read once,
that floods and totals are passed on whole, and that each step gets what you gave, including the
combinations that `--current` and `--ledger` name. They run on several cores, in varied orders and
with failing reads.

**Printing** is only tested, and so are the exit codes. That includes the report's rounded means and
percentages, its words "met" and "missed", the names and their order, the change in premium and the
broker's table. It also includes the ledger's digits, and that it lists each year once, in order.

The whole command is also compared to the cent with a second plain version, src/plain.tests, on
generated studies, and test/large.py does the same for a million years.

## Working on it
A change has to pass `stet prove --thorough`, and then `stet test --thorough --scripts`. Start
reading at src/main.stet, and then at the top of src/catalog_file.stet, which follows a flood from
its row to the code that prices it. src/main.tests tests the command's main job, and src/command/
has a file of tests for each of its other rules. NOTES.md has the finer rules that this page leaves
out.
