# Flood Cover Layer Pricer

`flood-cover` runs a catalog of simulated floods through proposed reinsurance layers. It shows what
each layer is expected to pay and what risk each combination leaves to the pool, and recommends the
combination with the lowest premium that keeps enough years within the pool's reserves. Premiums
don't come out of the reserves: the pool pays them from its yearly income.

## Running it

    stet build -o tmp/flood-cover
    tmp/flood-cover sample/floods.csv sample/layers.csv sample/combinations.csv \
      --years 100 --floods 108 --reserves 8000 --target-percent 99

```text
Catalog: 108 floods in 100 years
Target: 99% of years (99) within reserves of 8,000.00

Layer       From         To  Yearly cap  Premium  Expected payout     Pays  Exhausted
Low     2,000.00   4,000.00    2,000.00   640.00           258.51  23.000%     7.000%
Middle  4,000.00   7,000.00    6,000.00   410.00           141.26   7.000%     0.000%
High    7,000.00  12,000.00    5,000.00   230.00            87.39   3.000%     0.000%
Wide    4,000.00  12,000.00    8,000.00   700.00           228.65   7.000%     0.000%

                        Expected  Expected   Expected  Years within     Share
Combination   Premium  recovered  retained  shortfall      reserves  of years  Target
(no cover)       0.00       0.00  1,719.94      85.18            95   95.000%  missed
Top only       230.00      87.39  1,632.55      27.79            98   98.000%  missed
Upper two      640.00     228.65  1,491.29       0.00           100  100.000%     met
One policy     700.00     228.65  1,491.29       0.00           100  100.000%     met
Full tower   1,280.00     487.16  1,232.78       0.00           100  100.000%     met

Recommended: Upper two (Middle + High), for a premium of 640.00
```

| Column | What it is |
|-|-|
| Expected … | The mean over all the years, including those with no floods |
| Pays | The share of years in which the layer pays anything |
| Exhausted | The share of years in which it pays its whole yearly cap |
| Expected shortfall | The mean of how far the retained loss goes over the reserves, with 0 for a year within them |

To list each year's loss, recovered and retained amounts as CSV, name a combination with `--ledger`:

    tmp/flood-cover sample/floods.csv sample/layers.csv sample/combinations.csv \
      --years 100 --floods 108 --reserves 8000 --target-percent 99 --ledger "Upper two"

A target of 99% is written as `99`. One that's above 0 and at most 1 is refused, since it was
probably meant as a fraction. An option with a value may only be given once.

It exits with 0 for a recommendation or a ledger, 1 if no combination meets the target, 2 for bad
arguments or input, and 3 if output was lost.

### At a renewal
Propose the cover that the pool already has, at this year's quotes, and give its exact name to
`--current`. If it meets the target, it's preferred to any combination that costs the same or more,
even a safer one. A saving of one cent is still a saving.

    tmp/flood-cover sample/floods.csv sample/layers.csv sample/combinations.csv \
      --years 100 --floods 108 --reserves 8000 --target-percent 99 --current "One policy"

```text
Recommended: Upper two (Middle + High), for a premium of 640.00
Change in premium from One policy: -60.00
```

The change is the recommended premium less the current one's. If the current cover is recommended,
that line reads `No change from the current cover.` One that misses the target is never recommended,
so the change can also be a rise. With `--ledger`, the name is checked and the ledger is the same.

## Input
The three files are CSV with a header, and their columns may be in any order. Amounts are in any one
unit, have at most two decimals, and may be written as `2.5e9`.

Write no separator between thousands. In the layers' `from`, `to`, `yearly_cap` and `premium`, and in
`--reserves`, an amount is refused if it has exactly three digits after its point and no exponent,
since `1.200` could mean 1,200. `1.20`, `1.2000` and `1.200e3` are accepted. In shares, the target and
the catalog, a point is always a decimal point.

| File | Columns | A row is |
|-|-|-|
| Catalog | `year`, `loss` | One flood's whole loss. Years run from 1 to `--years`, in any order. |
| Layers | `layer`, `from`, `to`, `yearly_cap`, `premium`, and optionally `share_percent` | A quote. For each flood it pays the part of the loss between `from` and `to`, so `to - from` is its event cap. |
| Combinations | `combination`, `layers` | A name, and the layers that it buys, as in `Middle@40+High`. One with layers can't be named `(no cover)`. |

### The catalog's other columns
The years must be equally likely. A catalog is refused if it has a column whose name is `rate`,
`frequency` or `probability`, or ends in `weight`, whatever its cells hold. Case and surrounding
spaces are ignored.

Other columns are ignored, so weights under another name go unseen, and rows that share an event id
are separate floods. A flood that's split by region has to be added up first.

### Part shares
A share is a percentage of the whole layer, above 0 and at most 100. It has at most six decimals, and
may end in `%`. `share_percent` is the share that a reinsurer offers, and without that column each
offers 100. The other columns are those of the whole layer, as the market quotes them.

```text
layer,from,to,yearly_cap,premium,share_percent
North,4000,7000,6000,410,40
South,4000,7000,3000,380,50
Bond,4000,12000,8000,700,25
High,7000,12000,5000,230,100
```

In a combination, `North` buys all that's offered, and `South@35` buys 35% of the whole layer. An
entry that is exactly a layer's name means that layer, even if it has an `@`. Layers may overlap, so
long as the shares bought add up to at most 100 on every part of a loss.

```text
combination,layers
Top only,High
Full panel,North+South@35+Bond+High@75
Lean panel,North+Bond+High@75
```

Each layer sees each flood's whole loss. The pool recovers its share of the layer's whole payout for
the year, rounded down to the cent, and pays its share of the premium, rounded up.

    tmp/flood-cover sample/floods.csv sample/share-layers.csv sample/share-combinations.csv \
      --years 100 --floods 108 --reserves 8000 --target-percent 99

```text
Catalog: 108 floods in 100 years
Target: 99% of years (99) within reserves of 8,000.00

Layer      From         To  Yearly cap  Premium  Expected payout    Pays  Exhausted  Offered
North  4,000.00   7,000.00    6,000.00   410.00           141.26  7.000%     0.000%      40%
South  4,000.00   7,000.00    3,000.00   380.00           141.26  7.000%     3.000%      50%
Bond   4,000.00  12,000.00    8,000.00   700.00           228.65  7.000%     0.000%      25%
High   7,000.00  12,000.00    5,000.00   230.00            87.39  3.000%     0.000%     100%

                       Expected  Expected   Expected  Years within     Share
Combination  Premium  recovered  retained  shortfall      reserves  of years  Target
(no cover)      0.00       0.00  1,719.94      85.18            95   95.000%  missed
Top only      230.00      87.39  1,632.55      27.79            98   98.000%  missed
Full panel    644.50     228.65  1,491.29       0.00           100  100.000%     met
Lean panel    511.50     179.21  1,540.73       4.71            98   98.000%  missed

Recommended: Full panel (40% of North + 35% of South + 25% of Bond + 75% of High), for a premium of 644.50

Layer  Bought  Yearly cap  Premium  Expected payout
North     40%    2,400.00   164.00            56.50
South     35%    1,050.00   133.00            49.44
Bond      25%    2,000.00   175.00            57.16
High      75%    3,750.00   172.50            65.54
```

The first table still describes whole layers. The last is for the broker to place the recommended
combination from, and all of its amounts are for the shares bought.

### Is the catalog whole?
A year with no rows is a quiet one, so a catalog that has lost floods makes the pool look safer.
Give `--floods` the number of floods that the model exported. The catalog, from a file or a pipe, is
then refused if it has more or fewer, or if its last byte isn't LF, since a cut inside the last row
can leave the right count and a smaller loss. Each row is one flood, even if its loss is 0. The
header and empty lines aren't floods.

- Without `--floods`, a cut goes unseen, and the last row needs no line end.
- Nothing can tell that `--years` is too large. The extra years count as quiet ones.

## Speed
These are for ten million years with 100 million floods (2.9 GB, already in the system's cache), 100
layers and 2,000 combinations, on four cores with AVX-512. With only AVX2, a report takes up to
twice as long, or a little more with shares. `slow/renewal.sh` makes that study and times it.

| The combinations buy | The catalog is in order of | Report | Ledger, to a file |
|-|-|-|-|
| 2 to 6 whole layers | Years | 0.20 s and 14 MB | 0.37 s and 100 MB |
| 2 to 6 whole layers | Event ids | 0.52 s and 94 MB | 0.60 s and 91 MB |
| Shares of 4 to 12 layers | Years | 0.60 s and 24 MB | 0.34 s and 96 MB |
| Shares of 4 to 12 layers | Event ids | 0.83 s and 99 MB | 0.45 s and 94 MB |

- A part share is rounded in each year, so a report's time grows with the number of different pairs
  of a layer and a share. The study with shares has about 4,900.
- A report on a catalog in order of its years is priced as it's read. Otherwise the program keeps
  about 5 bytes for each year, and 8 for each flood that's large enough for a layer to pay.
- Rows are read fastest from a file, with no quotes or exponents. Quotes in other columns take about
  three times as long. Quotes, spaces or exponents in the years or losses take five to ten times as
  long, and a pipe four to seven.

## What's proved
The proofs compare the fast code with plain rules for one year (src/rules.stet). They all have these
limits:
- They start from the floods, layers, combinations and options as they were read, and end at the
  numbers to be printed. Reading and printing are only tested.
- Gathering the floods, pricing them and choosing a combination are proved step by step. That each
  step is handed the right input is only tested.
- They're about runs that finish, so they don't rule out a panic or a refusal.

**The rules**
- What's recovered and what's retained add up to each year's loss, and neither is negative. The
  retained amount is defined separately, as the parts of the loss that no layer pays.
- A layer pays no more than its event cap for a flood, or its yearly cap in a year. It pays the same
  as it would if the floods were settled one at a time.
- A combination never buys a layer twice, or more than 100% of any part of a loss. So its layers never
  owe more for a flood than was lost.
- A combination's premium is the sum of its shares of the layers' premiums, each rounded up.
- In a year, the pool recovers its share of what the whole layer would pay, rounded down to the cent.
- Buying larger shares of the same layers never raises what the pool retains in a year.
- A combination that has layers is never named exactly "(no cover)".

**The floods**
- Each step that gathers floods counts every one that it's handed once, in its own year.
- A flood is only left out of the layers' work if no layer would pay for it.
- A year's floods are priced together, however the catalog is divided among the cores.
- With `--floods`, no report or ledger is made unless the program counted exactly that many floods.
  That option's check also refuses a catalog with no final LF, and refuses nothing else. Counting the
  rows and finding the last byte are only tested.

**The figures**
- These totals over all the years are exactly what the rules give:
  - for each layer, its payouts, and the years in which it pays or is exhausted
  - for each share that's bought, what's recovered from it
  - for each combination, its recovered and retained amounts, its shortfall and its years within the
    reserves
- Each row of a ledger has its year's loss, and the recovered and retained amounts that the rules
  give, which add up to that loss.

**The recommendation,** with or without `--current`
- The combination that's recommended meets the target with nothing rounded, and no cheaper one
  does. One is recommended if any meets it.
- A current cover that meets the target is recommended unless a cheaper one is. Naming it never
  changes the premium that's recommended, or any of the totals above.

## What's checked as it runs
Only a bug could fail one of these, and the program would then stop with a panic.
- No row of the ledger is written unless its recovered and retained amounts add up to its loss.
  Neither is negative, there or in the report.
- No layer is priced if floods above its `from` may have been left out as they were read.
- No negative loss, year outside the catalog or share above what's offered is priced. Those should
  already have been refused, with a message, as the files were read.

## What's only tested
- Reading the options and the three files. The fast catalog readers are compared with the CSV
  library, on damaged rows too.
- That a target given as a fraction, a column of weights, a point that could mark thousands and a
  repeated option are refused, and that spaces around a header's cells change nothing.
- That a catalog is refused if it changes while it's read, or has a row that never ends.
- That with its true count in `--floods`, a catalog that has lost any part of a row from its end is
  refused, and that the option changes no output. Small catalogs are cut at every byte, in files and
  pipes.
- The links between the proved steps: that each of the catalog's rows is read once, that floods and
  totals are passed on whole, and that each step gets the layers, combinations, years, reserves and
  target that you gave. Tests run those on several cores, in varied orders and with failing reads.
- That valid input is accepted, and that a year which loses too much is refused with a message.
- Turning the numbers into text: the report's rounded means and shares, its words "met" and
  "missed" and the name that it prints, and the ledger's digits.
- The order of a recommendation's layers, which layers an overlap's message names, and the rows of
  the broker's table.
- That `--current` finds the combination with that name or refuses it, the line with the change in
  premium, and that the option leaves the ledger and the printed tables of layers and combinations
  as they are.
- That the ledger is for the combination that you named, and prints each year once, in order.
- The exit codes.

The command's figures are also compared to the cent with a second plain version, which does run
(src/plain.tests), on generated studies. test/large.py does the same for a million years.
