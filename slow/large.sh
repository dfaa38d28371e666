#!/bin/sh
# Compares ten million rows with a few wrong, and then with a million wrong, and prints the times.
# PROGRAM is the built program, and DATABASE_URL names an empty database.
set -eu

sql() { psql "$DATABASE_URL" -qAt -v ON_ERROR_STOP=1 "$@"; }

# Expects the report to begin with the first argument. The others are passed to the program.
expect_headline() {
  headline=$1
  shift
  start=$(date +%s)
  code=0
  report=$(SOURCE_URL=$DATABASE_URL WAREHOUSE_URL=$DATABASE_URL "$PROGRAM" orders "$@" \
    --warehouse-table copied --source-position 'select 1' --warehouse-position 'select 1') || code=$?
  found=$(printf '%s\n' "$report" | sed -n 1p)
  echo "$(($(date +%s) - start)) s: $found"
  test "$code" = 1
  test "$found" = "$headline"
}

sql <<'SQL'
create unlogged table orders as
  select id * 1000::bigint as id, 'customer ' || id as customer, id % 9973 / 100.0 as total,
    timestamptz '2020-01-01' + id * interval '1 s' as placed
  from generate_series(1, 10000000) id;
create unlogged table copied as select * from orders where id <> 5000;
update copied set total = total + 1 where id in (4000000000, 9000000000);
alter table orders add primary key (id);
create index on copied (id);
vacuum analyze orders, copied;
SQL

few='Found 3 wrong rows: 1 missing, 0 extra, 2 altered.'
expect_headline "$few"
expect_headline "$few" --timeout 300ms

sql -c "update copied set placed = placed + interval '1 hour' where id > 9000000000"
expect_headline 'Found 1,000,003 wrong rows: 1 missing, 0 extra, 1,000,002 altered.'
