# Notes

## Open questions
None.

## Rules that must always hold
1. What the pool retains and what it recovers add up to each year's loss, and the fast code gives
   the same figures as the plain version, both to the cent.
2. No layer pays more than its event cap for a flood or its yearly cap in a year, and the pool
   recovers no more than its share of that.
3. However shares overlap, the pool is never paid more than 100% of any part of a loss.
4. Buying a larger share never raises what the pool retains in any year.
5. A combination that misses the target is never recommended, however narrow the miss. If any meets
   it, the one of those with the lowest total premium is recommended.
6. No flood is skipped or rounded. Input that can't be read exactly is refused.
7. If `--floods` gives a catalog's true count, no copy of it that has lost any part of a flood's row
   from its end gets a report or a ledger. The option only ever refuses, and never changes a figure
   or a recommendation.
8. `--current` never raises the premium that's recommended, and changes no figure in the tables of
   layers and combinations, or in a ledger.
9. These likely slips never get a report or a ledger: a target that's above 0 and at most 1, a
   catalog's column that's named as weights, a point that could mark thousands in a layer's amounts
   or the reserves, and an option with a value that's given more than once.
10. Spaces around an unquoted cell of a header never change the answer.

## Other rules

### The recommendation
- If premiums tie among those that meet the target and none of them is the current cover, the one
  with more years within the reserves wins, and then the first.
- The row "(no cover)" is only for comparison. To let buying nothing be recommended, propose a
  combination whose `layers` cell is empty.
- `--current` and `--ledger` take the exact name of a proposed combination, so "(no cover)" is
  refused unless it's proposed.

### The report
- Each mean goes to the nearest cent by itself, so means may not add up to the cent. A layer's
  chances are rounded up. The percentage of years within the reserves is rounded down, and so is a
  share of a yearly cap.
- The offers are shown if any is below 100, and the broker's table if the recommended combination
  has a share below 100. Its layers go in order of `from`, and then as in the layers file.
- A change in premium of 0.00 or more is written with no sign. If no combination meets the target,
  `--current` adds no line.

### Layers and combinations
- A column that isn't known is refused, since it could be a term of a contract, such as a separate
  event cap or a reinstatement premium.
- Names of layers and combinations must be unique, and their case matters, so any combination may be
  named "(No cover)". A layer's name can't contain `+`.
- A yearly cap must be above 0, and may be below the event cap.
- Unless an entry is exactly a layer's name, its share follows its last `@`.
- A share is read as an amount is, so `4e1` and `40.0000000` are both 40. No space may come before
  its `%`, and `0.4` is 0.4%.
- A combination is refused if it buys more than is offered or lists a layer twice. Shares that add
  up to more than 100 on a part of a loss are refused whatever their yearly caps.

### The files' text
- Column names ignore case, and spaces around any cell are dropped. No two columns may have the same
  name, though several of the catalog's may have none.
- A line ends with LF or CR LF, but not CR alone. Empty lines are skipped, but a line of only spaces
  is refused.
- The layers and the combinations must be UTF-8, and need no final LF. The catalog's other columns
  needn't be UTF-8.

### Limits
- No amount, year's loss or combination's premium may be above 92,233,720,368,547,758.07. The
  catalog's total may be.
- The target has at most six decimals. One with more is refused for that, even if it's also below 1.
- A catalog's row or header may take up to 16 MiB, with its line's end. A longer one is refused, so
  that a stray quote can't fill the memory.

### Refusals and their order
- One bad row stops the run, and so does one proposed combination that's refused.
- A catalog is refused if its file's size or time changes while it's read. If another file is
  renamed over it, the run goes on with the one that it opened.
- `--current` and then `--ledger` are checked before the catalog is read.
- A column of weights is reported after any other fault in the header, and ahead of any bad row. Its
  name is shown in lower case.
- `--floods` is checked last, so a catalog that changed, a bad row or a year that loses too much is
  reported ahead of it. A wrong count is reported ahead of a missing final LF, which even a catalog
  with no floods needs.
