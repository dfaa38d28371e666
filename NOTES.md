# Notes

## Open questions
- **Which databases, and which keys?** The spec names none. Both sides are Postgres, and the key is
  one integer column. Text, UUID and compound keys are refused.
- **How do we know that the warehouse has passed a change?** The user gives a query for each side
  that returns its position in the stream of changes. A deleted row leaves no time behind, so we
  wait for the position that the source had just after we read the row. That's never earlier than
  the row's last change, but may be later: while copying is stalled, no row is confirmed as wrong.
- **May the keys of a range that timed out ever match?** We take it that they may, but only through
  smaller ranges that both sides did answer for. A timeout itself is never evidence of a match.
- **Do rows that row-level security hides from our role count?** We take it that they do, so such a
  table is refused, and a view of one is unexamined. That stops a role whose policy shows it every
  row too. With `options=-c%20row_security%3Don` in its address, a side is just the rows it shows.
- **May a server be refused for its default isolation level?** At repeatable read or serializable,
  a table looks empty to a query that waited for its reload, so good rows would be blamed. The SQL
  library can't choose a read's level, so we refuse, and say how to change the role's default. The
  alternative is a transaction around each query, which costs round trips and the claim that only
  the library's calls for reading are used.
- **Must the limit on queries hold through a network outage?** We can't cancel a query that we've
  lost touch with, so it may run beside new ones until the server's time limit stops it. The
  alternative is to rest a slot for that long after each failure, which would slow every retry.

## Rules that must always hold
1. Every key is in exactly one range of the report: matching, differing or unexamined.
2. A row is reported as wrong only if it still differs after the warehouse has passed that row's
   last change. A change that's still on its way is never blamed on the warehouse.
3. A range that timed out is never reported as matching. Nor is one whose query failed, or that the
   run never reached.
4. A wrong row is never hidden: it's reported, or it's in an unexamined range.
5. Neither database has more queries running than the user allowed, apart from those that an outage
   cut off, and neither is written to.
6. The command exits with 0 only if every row was examined and matches.

## Other rules
- A verdict is as of the moment that its range was read. The table as a whole has no one snapshot.
- A differing range holds only wrong rows' keys. Neighboring ranges with one verdict are joined.
- Every source column is compared unless `--ignore` names it, and the warehouse may have more.
- Numbers are compared by value, whatever their types, and a float is the decimal that it prints as.
  A `real` also equals the `double precision` that it widens to. A `date` is its midnight, and a
  `timestamp` is in UTC. `json` is read as `jsonb` if the other side has that. All of this holds in
  domains and arrays too. All else is compared as text, so 1.0 isn't 1 inside `jsonb`, and -0 isn't
  0 between floats of one type.
- A server's own defaults for how to write dates, intervals, floats and bytes don't count. If an
  address sets `IntervalStyle`, and the two sides then have different ones, they're refused.
- A key with more rows in the warehouse than in the source is extra, and with fewer is missing.
  If it's repeated equally often, its altered columns are those of one row that has no copy, beside
  the stray row in the warehouse that's most like it.
- Rows with a null key are counted, but not compared, and make the comparison incomplete.
- A suspect is cleared if the two sides agree, or if the warehouse now has what the source had at
  the look before. One that changes before each of `--max-rechecks` rechecks is unexamined.
- A row is extra only if the warehouse didn't rewrite it during the wait. So in a warehouse that
  rewrites every row at each load, extra rows may be left unexamined.
- A table or a compared column whose name has a `"` or a `\` is refused.
- A view has no row versions, so it needs `--source-version` or `--warehouse-version`. So does a
  table of which the role may read only some columns, or its ranges that differ are unexamined.
- A query that fails is tried three times. A range or a recheck that times out is split, down to one
  key. After `--max-failures` are given up on in a row, the search stops.
- Each session's `statement_timeout` is `--timeout`, rounded up to at most twice that and at least
  1 s. A lower limit of the server's is kept, and we set none if `--timeout` is over 2 hours.
- `--max-wrong` stops the search, but suspects that were already found are still rechecked, so more
  rows than that may be reported.
- The search rests while 100,000 suspects are waiting for their turn to be rechecked.
- An offset that only one row has isn't shown as a pattern.
- After a signal, the report is printed and the program ends by that signal.
