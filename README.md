# rowdiff

Finds the rows that differ between a live Postgres table and its copy in a Postgres warehouse,
without downloading either. It asks both sides for counts and checksums over ranges of an integer
key, several at once, and splits the ranges that disagree or time out. A row that differs is only a
suspect until the warehouse has caught up and it has been looked at again.

## Running it
Build it with `stet release`, which writes out/main and the files to keep beside it.
It needs only the right to read, but to read every row: a table that row-level security filters for
its role is refused. So is a role whose default isolation level is above read committed. Connect
directly, or through a pooler in session mode: one in transaction mode is refused.

    export SOURCE_URL=postgres://analyst:secret@live.example/shop
    export WAREHOUSE_URL=postgres://analyst:secret@warehouse.example/shop
    out/main orders --key id \
      --source-position 'select clock_timestamp()' \
      --warehouse-position 'select copied_through from sync_state'

A report looks like this. Keys that it doesn't list match, and `--json` lists those ranges too.

    Found 4 wrong rows: 1 missing, 1 extra, 2 altered.
    Key ranges: 4 matching, 3 differing, 0 unexamined.

    Altered columns:
      placed    2 rows  keys 100 to 101  off by +1h (2)
      customer  1 row   key 101          null in the warehouse (1)

    Columns altered together:
      customer + placed  1 row  key 101

    Wrong rows:
      7     missing
      100   altered  placed (off by +1h)
      101   altered  customer (null in the warehouse), placed (off by +1h)
      5000  extra

It exits with 0 if every row matches, 1 if some are wrong, 3 if none was confirmed as wrong but some
weren't examined, and 2 if it couldn't start or print. Ctrl-C and `--time-limit` still print a
report. Progress, and the reason for each query that fails or times out, go to standard error.

**Positions** are how it knows that copying has caught up. Each query returns one integer, `pg_lsn`
or `timestamptz`, of the same kind on both sides, and is taken on trust:
- The source's has to be at or after every change that has been committed there.
- The warehouse's has to mean that every change up to it has been copied, and mustn't go back. It
  should advance even while the source is idle, or suspects wait for `--max-wait` and are left
  unexamined. `max(updated_at)` of the copy is not such a position.
- If nothing is being written or copied, `select 1` will do for both.

**Load.** The source runs at most 2 queries at once and the warehouse 4, each on one core and for at
most 30 s. `--source-queries`, `--warehouse-queries`, `--source-pause`, `--warehouse-pause` and
`--timeout` change that, and `--help` lists the rest. The key needs an index on both sides. If the
command is suspended or cut off, the server stops its queries by itself.

**Size.** On four cores shared with the database, ten million rows with three wrong took about 20 s
and 13 MB. With a million wrong they took under a minute and 560 MB, since wrong rows are kept for
the report. If most of a huge table may be wrong, pass `--max-wrong`. A recheck downloads its
rows whole, 500 to a query, so 2,000 wrong rows of 1 MB each took 3 GB.

## What's proved
The proofs begin at the databases' answers and end at the exit code. They say nothing about the SQL
or the printed report, nor that a run ever reaches a verdict.
- **Coverage.** The report's ranges cover every 64-bit key exactly once. Putting them in order
  neither invents nor loses a verdict, and a split leaves no gap or overlap.
- **The search** calls a range matching only if both sides answered for it with equal counts and
  checksums. If both listed it, the suspects are exactly the keys whose rows' hashes differ, in any
  order and counting repeats, and the other keys match. A range whose checksum or listing timed out
  or failed is split or left unexamined.
- **The wait.** Suspects are released for a recheck only after the warehouse has reported a position
  at or past one that the source gave after they were found. The positions are taken on trust.
- **The recheck** rules a row wrong only if it still differs, and has the same version in the
  source as at the look before, or in the warehouse if the source has no such row. It clears one
  only if the warehouse has what the source has, or had at the look before. By that ruling, a
  warehouse that replays a unique key's changes faithfully is never blamed, however late it is.
  That the real looks fall as that proof assumes, on either side of the wait, is tested.
- **Verdicts keep their keys.** A key is matching only if the search of its range or its own recheck
  said so, and differing only if its own recheck did. The differing keys are exactly those of the
  wrong rows. Whether a row is called missing, extra or altered is only tested.
- **The exit code** of a comparison is 0 only if every range matches, and both sides counted no row
  that lacks a key.
- **Load and writes.** Every query after the start is sent while holding a slot, and the databases
  are reached only by the SQL library's calls for reading. That the slot is its own side's, how
  many a side has, and that Postgres refuses a write in such a call, are only tested.

## What's checked on every run
- That no key was given two verdicts. If one was, the program stops without a report.

## What's only tested
- That every range and suspect gets its turn, so that a whole comparison agrees with a plain one of
  every key. That's also tried with a live copier, lost and slow queries, and interruptions.
- The way from each option and address to the side that it's for.
- The limits on load, the pauses, and that a query that timed out is stopped at the server, even
  while the command is suspended.
- The SQL, against a real Postgres: that a position query can't write, that row-level security hides
  nothing, that a table isn't blamed for being rewritten, and that equal numbers and times match
  across types, whatever a server's defaults are. One database plays both sides in every test. Two
  servers and TLS have only been tried by hand, and a real pooler hasn't been tried.
- The patterns and the printed reports.

A checksum is a sum of 64-bit hashes, so there's a chance of about 1 in 2^64 that a range with wrong
rows matches. It's no defense against someone who picks the values on purpose.
