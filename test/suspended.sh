#!/bin/sh
# A command that's suspended, or cut off from the server, can't cancel its queries. They would take
# a minute here, and have to stop at about --timeout all the same.
set -eu

sql() { psql "$DATABASE_URL" -qAt -v ON_ERROR_STOP=1 "$@"; }

sql <<'SQL'
create table orders as select id, 'customer ' || id as customer from generate_series(1, 200) id;

create function slowly(value text) returns text stable language plpgsql as $$
begin
  perform pg_sleep(60);
  return value;
end $$;
create view copied as select id, slowly(customer) as customer from orders;
SQL

# Waits up to 20 s for the number of running queries to pass a test.
wait_for_queries() {
  for _ in $(seq 100); do
    if [ "$(sql -c "select count(*) $1 from pg_stat_activity
      where application_name = 'suspended' and wait_event = 'PgSleep'")" = t ]; then return; fi
    sleep 0.2
  done
  echo "the number of running queries was never $1"
  return 1
}

SOURCE_URL="$DATABASE_URL" WAREHOUSE_URL="$DATABASE_URL&application_name=suspended" \
  "$PROGRAM" orders --warehouse-table copied --warehouse-version id --timeout 4s \
  --source-position 'select 1' --warehouse-position 'select 1' &
command=$!
trap 'kill -KILL "$command"' EXIT

wait_for_queries '> 0'
kill -STOP "$command"
wait_for_queries '= 0'
