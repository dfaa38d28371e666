# Notes

## Open questions
- **Which databases, and which keys?** The spec names none. Both sides are Postgres, and the key is
  one integer column. Text, UUID and compound keys are refused.
- **How do we know that the warehouse has passed a change?** The user gives a query for each side
  that returns its position in the stream of changes. A deleted row leaves no time behind, so we
  wait for the position that the source had just after we read the row. That's never earlier than
  the row's last change, but may be later: while copying is stalled, no row is confirmed as wrong.
- **May the keys of a range that timed out ever match?** We take it that they may, but only through
  smaller ranges that both sides did answer for. A timeout itself is never evidence of a match.

## Rules that must always hold
1. Every key is in exactly one range of the report: matching, differing or unexamined.
2. A row is reported as wrong only if it still differs after the warehouse has passed that row's
   last change. A change that's still on its way is never blamed on the warehouse.
3. A range that timed out is never reported as matching. Nor is one whose query failed, or that the
   run never reached.
4. A wrong row is never hidden: it's reported, or it's in an unexamined range.
5. Neither database ever has more queries running than the user allowed, and neither is written to.
6. The command exits with 0 only if every row was examined and matches.

## Other rules
