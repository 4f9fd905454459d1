# Reviews

## 2027-01-07, at 8247534

One minor bug, which is a needless refusal. No wrong figure or recommendation for the input as
given, and no panic or slow run.

### Bug: a catalog with two nameless columns is refused if their header cells are spaces

    printf 'year, loss, , \n1, 5, , \n' > tmp/spaced.csv
    tmp/main tmp/spaced.csv sample/layers.csv sample/combinations.csv \
      --years 100 --reserves 8000 --target-percent 99

- **The right answer** is a report on 1 flood, as there is with the header `year,loss,,`. NOTES.md
  says that spaces around any cell are dropped, and that several of the catalog's columns may have no
  name.
- **The program** exits with 2, and says `line 1: two columns have the same name`.

### For the owner to decide

These break no written rule, but each could mislead the pool, with exit code 0 and no warning. They
change one thing in the README's first example, which recommends Upper two for 640.00. There, Top
only misses the target.

1. **A layers file that's cut inside its last number is accepted.** Without its last two bytes,
   sample/layers.csv gives `Recommended: One policy (Wide), for a premium of 70.00`, where the quote
   is 700. `--floods` only guards the catalog. Should the other two files need a final LF too?
2. **Without `--floods`, a catalog that's cut short is priced,** as the README warns. The first 59
   floods get Top only recommended, and so does the header alone. Should the option be required, at
   least for a catalog with no floods?
3. **Too large a `--years` makes the pool look safer,** as the README warns. `--years 1000` gets Top
   only recommended, even with `--floods 108`. Should the report show the last year with a flood?
4. **A ledger is accepted as a catalog,** since it has `year` and `loss`. Each year's total is then
   one flood, so the layers seem to pay more. Without `--floods`, the ledger for Upper two gets Top
   only recommended. Should a catalog with the ledger's header be refused?
5. **A fraction is read as a percentage.** `--target-percent 0.99` gets Top only recommended. A
   `share_percent` of `0.4` is likewise 0.4%, as NOTES.md says. The report does show both as they
   were read. Should a target below 1 be refused?

### What was tried

All of it was on the built program, on four cores with AVX-512.

- About 15,000 generated studies matched an independent model in every word and figure of the report,
  and in the ledger where there were up to 70,000 years. They had up to 500,000 floods in several
  orders and layouts, from files and pipes, with amounts and years up to their limits, overlapping
  shares, reserves and targets at their edges, tied premiums, `--current` and `--floods`.
- About 63,000 catalogs with one or two damaged bytes were each read exactly or rightly refused.
- Odd text: spellings of numbers, byte order marks, lone CRs, stray quotes, a repeated header, rows
  inside a quoted cell, and names with `@`, control characters or line breaks. A space before a
  cell's opening quote is refused. That isn't valid CSV, so it isn't counted as a bug.
- A catalog that was cut, extended, overwritten, renamed over or removed during a run, or reached
  through a link, a named pipe or a pipe that stalled for 35 s. Output to a full disk exits with 3.
- Size: slow/renewal.sh takes under a second for each run. None of these took 4 s: 131,072
  combinations on 100 million floods, 20,000 layers in one combination, 20 million floods in one year,
  and 20,000 columns. A row of 16 MiB is read, and one more byte is refused.
