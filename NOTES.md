# Notes

## Open questions
SPEC.md is a short brief. These are the readings that the program takes, for the owner to confirm.

- **Do premiums come out of the reserves?** Here they don't. A year is within the reserves when the
  loss that the pool retains is at most the reserves. A pool that pays its premiums from its
  reserves would need a stricter test.
- **What is "cheapest"?** Here it's the lowest total premium, and not the premium plus the expected
  retained loss.
- **What is "exhaustion"?** Here a layer is exhausted in a year when it has paid its whole yearly
  cap.
- **Is a layer's event cap its width?** Here it is: a layer from 4 to 6 pays at most 2 for one
  flood. Quotes have no separate event cap, no part shares and no reinstatement premiums.

## Rules that must always hold
1. What the pool retains and what it recovers add up to each year's loss, to the cent.
2. The fast code gives the same figures as the plain version, to the cent.
3. No layer pays more than its event cap for a flood, or more than its yearly cap in a year.
4. The pool is never paid twice for the same part of a loss.
5. A combination that misses the reserve target is never recommended, however narrow the miss.
6. If any combination meets the target, the cheapest of those is recommended.
7. No flood is skipped or rounded. Input that can't be read exactly is refused.
