#!/bin/sh
# One row of the warehouse takes a minute to read. Its key has to be left unexamined, the wrong row
# beside it has to be found, and no query that timed out may be left running at the server.
set -eu

sql() { psql "$DATABASE_URL" -qAt -v ON_ERROR_STOP=1 "$@"; }

sql <<'SQL'
create table orders (id integer primary key, customer text);
insert into orders select id, 'customer ' || id from generate_series(1, 200) id;
create table stored (like orders including all);
insert into stored select * from orders where id <> 78;

create function slowly(id integer, value text) returns text stable language plpgsql as $$
begin
  if id = 77 then perform pg_sleep(60); end if;
  return value;
end $$;
create view copied as select id, slowly(id, customer) as customer, xmin::text as version from stored;
SQL

cat > expected <<'TEXT'
Found 1 wrong row: 1 missing, 0 extra, 0 altered.
Key ranges: 2 matching, 1 differing, 1 unexamined.

Unexamined keys:
  key 77  a query timed out

Wrong rows:
  78  missing
TEXT

# The library's own deadline is tried first, and then a limit that the server enforces.
for limit in own server; do
  export SOURCE_URL="$DATABASE_URL" WAREHOUSE_URL="$DATABASE_URL&application_name=slow-warehouse"
  timeout=2100ms  # The server is then given 4 s, so that it is the command that cancels.
  if [ "$limit" = server ]; then
    sql -c "do \$\$ begin execute format('alter role current_user in database %I
      set statement_timeout = 2000', current_database()); end \$\$"
    timeout=50s
  fi

  code=0
  "$PROGRAM" orders --warehouse-table copied --warehouse-version version --timeout "$timeout" \
    --source-position 'select 1' --warehouse-position 'select 1' > report || code=$?
  diff expected report
  test "$code" = 1
  test "$(sql -c "select count(*) from pg_stat_activity
    where application_name = 'slow-warehouse' and wait_event = 'PgSleep'")" = 0
done
