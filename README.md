# rowdiff

Finds the rows that differ between a live Postgres table and its copy in a Postgres warehouse,
without downloading either. It asks both sides for counts and checksums over ranges of an integer
key, several at once, and splits the ranges that disagree or time out. A row that differs is only a
suspect until the warehouse has caught up and it has been looked at again.

## Running it
Build it with `stet release`, which writes out/main and the files to keep beside it.
It needs only the right to read.

    export SOURCE_URL=postgres://analyst:secret@live.example/shop
    export WAREHOUSE_URL=postgres://analyst:secret@warehouse.example/shop
    out/main orders --key id \
      --source-position 'select clock_timestamp()' \
      --warehouse-position 'select copied_through from sync_state'

A report looks like this. Keys that it doesn't list match, and `--json` lists those ranges too.

    Found 4 wrong rows: 1 missing, 1 extra, 2 altered.
    Key ranges: 4 matching, 3 differing, 0 unexamined.

    Altered columns:
      placed    2 rows  keys 100 to 101  off by +1h (2)
      customer  1 row   key 101          null in the warehouse (1)

    Columns altered together:
      customer + placed  1 row  key 101

    Wrong rows:
      7     missing
      100   altered  placed (off by +1h)
      101   altered  customer (null in the warehouse), placed (off by +1h)
      5000  extra

It exits with 0 if every row matches, 1 if some are wrong, 3 if none was confirmed as wrong but some
weren't examined, and 2 if it couldn't start or print. Ctrl-C and `--time-limit` still print a
report. Progress, and the reason for each query that fails or times out, go to standard error.

**Positions** are how it knows that copying has caught up. Each query returns one integer, `pg_lsn`
or `timestamptz`, of the same kind on both sides, and is taken on trust:
- The source's has to be at or after every change that has been committed there.
- The warehouse's has to mean that every change up to it has been copied, and mustn't go back. It
  should advance even while the source is idle, or suspects wait for `--max-wait` and are left
  unexamined. `max(updated_at)` of the copy is not such a position.
- If nothing is being written or copied, `select 1` will do for both.

**Load.** The source runs at most 2 queries at once and the warehouse 4, each on one core and for at
most 30 s. `--source-queries`, `--warehouse-queries`, `--source-pause`, `--warehouse-pause` and
`--timeout` change that, and `--help` lists the rest. The key needs an index on both sides.

**Size.** On four cores shared with the database, ten million rows with three wrong took under 20 s
and 13 MB. With a million wrong they took under a minute and 560 MB, since wrong rows are kept for
the report. If most of a huge table may be wrong, pass `--max-wrong`.

## What's proved
- The report's ranges cover every 64-bit key exactly once. Putting them in order neither invents nor
  loses a verdict, and a split leaves no gap or overlap. That no key was given two verdicts is
  checked on every run.
- The search calls keys matching only if both sides answered for their range, with equal counts and
  checksums or with listings. A range whose checksum or listing timed out or failed is split or left
  unexamined. Finding the rows that differ in two listings is only tested.
- Suspects are released for a recheck only after the warehouse has reported a position at or past
  one that the source gave after they were found. A row is then ruled wrong only if it still
  differs, and has the same version in the source. By that ruling, a warehouse that replays a unique
  key's changes faithfully is never blamed, however late it is.
- The conclusion is that every row matches only if every range does and no row lacks a key.

## What's only tested
- The SQL, against a real Postgres, and the patterns and the printed reports.
- That the tasks hand ranges and suspects to each other correctly, so that no good row is blamed and
  no wrong row is hidden. That's tried with a live copier, lost and slow queries, and interruptions.
- The limits on load, and that a query that timed out is stopped at the server.

A checksum is a sum of 64-bit hashes, so there's a chance of about 1 in 2^64 that a range with wrong
rows matches. It's no defense against someone who picks the values on purpose.
