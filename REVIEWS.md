# Reviews

## 2027-01-07, second review, at 9bc4bae

No new bug. The code hasn't changed since the review below, so its bug and its five questions are
still open.

### For the owner to decide

These break no written rule, and NOTES.md gives the rule behind the first three. But each could
mislead the pool, with exit code 0 and no warning. They're worst first, and use sample/layers.csv,
sample/combinations.csv and `--years 100`.

1. **A flood that's exported as a row for each region is priced as several floods.** Each row gets
   its own event cap, so the layers can seem to pay more than they would.

       event_id,region,year,loss
       E1,North,1,9000
       E1,South,1,9000

   With `--reserves 9000 --target-percent 100`, this gets Upper two recommended. As one flood of
   18,000, Upper two leaves the pool 10,000 and misses, and only Full tower meets the target.
   `--floods` catches it if it's given the number of events, but not the number of rows. Should an
   event id that's repeated within a year be refused?
2. **A catalog's weights are ignored.** Some models give each simulated year its own probability.
   With `--reserves 8000 --target-percent 99 --floods 1`, the header `year,loss,weight` and the row
   `1,15000,0.2` get Top only recommended, as within the reserves in 99% of years. By the weight, it's
   80%. README.md doesn't say that other columns are ignored. Should a column such as `weight` or
   `rate` be refused?
3. **The pool is told to buy cover that it doesn't need to meet the target.** On sample/floods.csv
   with `--reserves 8000 --target-percent 95`, the row "(no cover)" says `met`, and the report
   recommends Top only for 230.00. Only NOTES.md says that buying nothing has to be proposed. Should
   the report point out that no cover is needed?
4. **A point between thousands is read as a decimal point,** if the last digit is 0. If Wide's premium
   of 1,200 is written `1.200`, the README's first example recommends One policy for 1.20, in place of
   Upper two. The report does show the amount as it was read. README.md says that amounts have at most
   two decimals. Should exactly three be refused?
5. **Two ditto marks hide a flood.** They make valid CSV, in which the second row is inside a cell.

       year,loss,basin
       1,100,Severn
       2,100,"
       3,15000,"

   With `--reserves 8000 --target-percent 100`, this is 2 floods and gets Top only recommended. With
   the basin spelled out, it's 3 floods and Upper two. `--floods 3` catches it, which is another
   reason to require that option (question 2 below).
6. **If an option is given twice, the first is dropped.** `--ledger "Top only" --ledger "Full tower"`
   prints only the second ledger, and a ledger doesn't name its combination. `--reserves` and
   `--current` do the same. Should a repeat be refused?

### What was tried

The review below used one build on four cores, so this one varied the build, the cores and the way
that the program is called. No processor without AVX2, or other than x86-64, was tried.

- About 13,200 generated studies each ran on the plain build, a release and a `--no-avx512` build,
  with `STET_CORES` from 1 to 64, from files and pipes. About 680 were large enough to be divided
  among the cores.
  - About 10,800 matched a new independent model in every word and figure of the report, and in the
    ledger where there were up to 20,000 years.
  - The other 2,400 had a bad row, among blank lines, CR LF and cells with line breaks. Each was
    refused with the right line number, and no output.
- The command line: spellings of the numbers, empty and missing values, names that start with `-` or
  aren't ASCII, files in the wrong order, a folder and /dev/zero. `--years 1e2`, `--target-percent 99%`
  and `Middle@4e+1` are refused with a message, as are gzip, UTF-16, semicolons and tabs.
- Streams: all three files from pipes, a catalog sent a byte at a time, and a 1,000,000-row ledger to
  a slow non-blocking pipe or socket while the program was stopped and resumed. All were exact. A
  closed output or a limit on file size exits with 3, and a signal never gives exit code 0. A socket
  as /dev/stdin is refused with a message.
- Size: slow/renewal.sh passes with AVX2 alone, at under 2 s for each run. Its study with whole
  layers gives the same report on 1 core or 64. None of these took 4 s, on 30 million floods: years in
  reverse, one late row, 100,000 floods in each year, blank lines, line breaks in every row, and
  losses in the trillions. The last took 575 MB, or 19 bytes a flood, where README.md says 8.

## 2027-01-07, at 8247534

One minor bug, which is a needless refusal. No wrong figure or recommendation for the input as
given, and no panic or slow run.

### Bug: a catalog with two nameless columns is refused if their header cells are spaces

    printf 'year, loss, , \n1, 5, , \n' > tmp/spaced.csv
    tmp/main tmp/spaced.csv sample/layers.csv sample/combinations.csv \
      --years 100 --reserves 8000 --target-percent 99

- **The right answer** is a report on 1 flood, as there is with the header `year,loss,,`. NOTES.md
  says that spaces around any cell are dropped, and that several of the catalog's columns may have no
  name.
- **The program** exits with 2, and says `line 1: two columns have the same name`.

### For the owner to decide

These break no written rule, but each could mislead the pool, with exit code 0 and no warning. They
change one thing in the README's first example, which recommends Upper two for 640.00. There, Top
only misses the target.

1. **A layers file that's cut inside its last number is accepted.** Without its last two bytes,
   sample/layers.csv gives `Recommended: One policy (Wide), for a premium of 70.00`, where the quote
   is 700. `--floods` only guards the catalog. Should the other two files need a final LF too?
2. **Without `--floods`, a catalog that's cut short is priced,** as the README warns. The first 59
   floods get Top only recommended, and so does the header alone. Should the option be required, at
   least for a catalog with no floods?
3. **Too large a `--years` makes the pool look safer,** as the README warns. `--years 1000` gets Top
   only recommended, even with `--floods 108`. Should the report show the last year with a flood?
4. **A ledger is accepted as a catalog,** since it has `year` and `loss`. Each year's total is then
   one flood, so the layers seem to pay more. Without `--floods`, the ledger for Upper two gets Top
   only recommended. Should a catalog with the ledger's header be refused?
5. **A fraction is read as a percentage.** `--target-percent 0.99` gets Top only recommended. A
   `share_percent` of `0.4` is likewise 0.4%, as NOTES.md says. The report does show both as they
   were read. Should a target below 1 be refused?

### What was tried

All of it was on the built program, on four cores with AVX-512.

- About 15,000 generated studies matched an independent model in every word and figure of the report,
  and in the ledger where there were up to 70,000 years. They had up to 500,000 floods in several
  orders and layouts, from files and pipes, with amounts and years up to their limits, overlapping
  shares, reserves and targets at their edges, tied premiums, `--current` and `--floods`.
- About 63,000 catalogs with one or two damaged bytes were each read exactly or rightly refused.
- Odd text: spellings of numbers, byte order marks, lone CRs, stray quotes, a repeated header, rows
  inside a quoted cell, and names with `@`, control characters or line breaks. A space before a
  cell's opening quote is refused. That isn't valid CSV, so it isn't counted as a bug.
- A catalog that was cut, extended, overwritten, renamed over or removed during a run, or reached
  through a link, a named pipe or a pipe that stalled for 35 s. Output to a full disk exits with 3.
- Size: slow/renewal.sh takes under a second for each run. None of these took 4 s: 131,072
  combinations on 100 million floods, 20,000 layers in one combination, 20 million floods in one year,
  and 20,000 columns. A row of 16 MiB is read, and one more byte is refused.
