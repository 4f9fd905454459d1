# Notes

## Open questions
None.

## Rules that must always hold
1. What the pool retains and what it recovers add up to each year's loss, to the cent.
2. The fast code gives the same figures as the plain version, to the cent.
3. No layer pays more than its event cap for a flood, or more than its yearly cap in a year.
4. However shares overlap, the pool is never paid more than 100% of any part of a loss.
5. A combination that misses the reserve target is never recommended, however narrow the miss.
6. If any combination meets the target, the cheapest of those is recommended.
7. No flood is skipped or rounded. Input that can't be read exactly is refused.
8. If `--floods` gives a catalog's true count, no copy of it that has lost any part of a flood's row
   from its end gets a report or a ledger.
9. `--floods` only ever refuses a catalog. It never changes a figure or a recommendation.
10. No layer pays more in a year than the share bought of what the whole layer would pay.
11. Buying a larger share never raises what the pool retains in any year.
12. `--current` never raises the premium that's recommended.
13. `--current` changes no figure in the tables of layers and combinations, or in a ledger.
14. A target that's above 0 and at most 1 never gets a report or a ledger.
15. A catalog with a column that's named as weights never gets a report or a ledger.
16. Nor do layers or reserves with an amount whose point could mark thousands, such as `1.200`.
17. Nor does a command that gives any option with a value more than once.
18. Spaces around an unquoted cell of a header never change the answer.

## Other rules
- Premiums don't come out of the reserves, as the pool pays them from its yearly income. A year is
  within the reserves when the loss that the pool retains is at most the reserves.
- The cheapest combination is the one with the lowest total premium.
- If premiums tie among those that meet the target, the combination that `--current` names wins, then
  the one with more years within the reserves, and then the first.
- A current combination that misses the target isn't recommended, however cheap it is (rule 5). The
  change in premium may then be 0.00 or more, and is written with no sign.
- If no combination meets the target, `--current` adds no line to the report.
- `--current` and `--ledger` take the exact name of a proposed combination, so "(no cover)" is refused
  unless it's proposed. They're checked in that order, before the catalog is read.
- A layer is exhausted in a year when it has paid its whole yearly cap.
- A layer's event cap is its width: a layer from 4 to 6 pays at most 2 for one flood. Quotes have no
  separate event cap and no reinstatement premiums.
- A share is a percentage of the whole layer, above 0 and at most 100, with at most six decimals. It
  may end in `%`. A layer offers its `share_percent`, or 100 if there's no such column.
- In a combination, `Middle` buys all that's offered, and `Middle@40` buys 40% of the whole layer.
  An entry that is exactly a layer's name means that layer. Otherwise the share follows its last `@`.
- A combination is refused if it buys more than is offered, lists a layer twice, or has shares that
  add up to more than 100 on any part of a loss, whatever their yearly caps.
- The pool recovers its share of a layer's whole payout, rounded down to the cent once for each layer
  and year. It pays its share of each premium, rounded up to the cent.
- The report shows the offers if any is below 100, and a table for the broker if the recommended
  combination has a share below 100. Its layers go in order of `from`, and then as in the layers file.
- The row "(no cover)" is only for comparison. To let buying nothing be recommended, propose a
  combination whose `layers` cell is empty. Only such a combination may be named "(no cover)".
  Names that only look like it, such as "(No cover)", are allowed for any combination.
- One bad row stops the run, and so does one proposed combination that's refused.
- A catalog is refused if its file's size or time changes while it's read. If another file is
  renamed over it, the run goes on with the one that it opened.
- `--floods` is checked last, so a catalog that changed, a bad row or a year that loses too much is
  reported ahead of it. A wrong count is reported ahead of a missing final LF, which even a catalog
  with no floods needs.
- A column of weights is reported after any other fault in the header, and ahead of any bad row. Its
  name is shown in lower case.
- An event id may be repeated, since a model can draw one event twice in a year.
- Other columns in the layers or the combinations are refused, since they could be terms of a
  contract.
- Column names ignore case. Names of layers and combinations don't, and must be unique. A layer's
  name can't contain `+`. Spaces around any cell are dropped.
- A yearly cap must be above 0, and may be below the event cap.
- No amount, year's loss or combination's premium may be above 92,233,720,368,547,758.07. The
  catalog's total may be.
- No two columns may have the same name, though several of the catalog's may have none. A header
  cell that's only spaces has no name. Empty lines are skipped, but a line of only spaces is refused.
- A line ends with LF or CR LF, but not CR alone. The layers and the combinations are often typed by
  hand, and need no final LF.
- The layers and the combinations must be UTF-8. The catalog's other columns needn't be.
- A catalog's row or header may take up to 16 MiB, with its line's end. A longer one is refused, so
  that a stray quote can't fill the memory.
- The target is a percentage with at most six decimals. One with more is refused for that, even if
  it's also below 1.
- A share is read as an amount is, so `4e1` and `40.0000000` are both 40. No space may come before
  its `%`, and `0.4` is 0.4%.
- In the report, each mean goes to the nearest cent by itself, so means may not add up to the cent.
  A layer's chances are rounded up. The share of years within the reserves is rounded down, and so is
  a share of a yearly cap.
