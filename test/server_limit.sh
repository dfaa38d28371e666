#!/bin/sh
# Each side's session has a time limit, so that the server stops a query whatever happens to the
# command. This is a script because a scenario's database ignores statement_timeout.
set -eu

sql() { psql "$DATABASE_URL" -qAt -v ON_ERROR_STOP=1 "$@"; }

sql <<'SQL'
create table allowed as select 0 as shortest, 0 as longest;
create table wanted as select 1 as id, true as is_limited;
create view session as select 1 as id,
  extract(epoch from current_setting('statement_timeout')::interval)
    between shortest and longest as is_limited
  from allowed;
SQL

export SOURCE_URL="$DATABASE_URL" WAREHOUSE_URL="$DATABASE_URL"

# Takes --timeout, and the shortest and the longest that the limit may be, all in seconds.
expect_limit() {
  echo "--timeout $1s"
  sql -c "update allowed set shortest = $2, longest = $3"
  set -- --timeout "$1s" --source-position 'select 1' --warehouse-position 'select 1'
  "$PROGRAM" session --source-version id --warehouse-table wanted "$@"
  "$PROGRAM" wanted --warehouse-table session --warehouse-version id "$@"
}

for seconds in 5 9 30 31 61 180 300 540 960 1860 7200; do
  expect_limit "$seconds" "$seconds" $((seconds * 2))
done

# A limit of the server's own may be lowered, but is never raised.
sql <<'SQL'
alter role current_user in database :"DBNAME" set statement_timeout = '45s';
SQL
expect_limit 30 30 30
expect_limit 40 45 45
expect_limit 100000 45 45
