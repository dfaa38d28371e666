#!/bin/sh
# The warehouse is reloaded again and again, in transactions that each leave a faithful copy. No row
# may be blamed, though the database's default isolation level is repeatable read.
set -eu

sql() { psql "$DATABASE_URL" -qAt -v ON_ERROR_STOP=1 "$@"; }

sql <<'SQL'
create table orders as select id, 'customer ' || id as customer from generate_series(1, 100) id;
create table copied as table orders;
create table progress as select false as is_done;

create procedure keep_reloading() language plpgsql as $$
begin
  for step in 1..3000 loop
    exit when (select is_done from progress);
    truncate copied;
    insert into copied table orders;
    perform pg_sleep(0.02);
    commit;
  end loop;
end $$;

alter role current_user in database :"DBNAME" set default_transaction_isolation = 'repeatable read';
SQL

trap 'sql -c "update progress set is_done = true"; wait' EXIT
sql -c 'call keep_reloading()' &

export SOURCE_URL="$DATABASE_URL" WAREHOUSE_URL="$DATABASE_URL"
for _ in 1 2 3 4 5; do
  code=0
  "$PROGRAM" orders --warehouse-table copied \
    --source-position 'select 1' --warehouse-position 'select 1' > report || code=$?
  head -1 report
  test "$code" != 1
done
