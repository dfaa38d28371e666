#!/bin/sh
# One side's table is rewritten again and again, in transactions that each leave its rows as they
# were. However that's done, and whatever the database's default isolation level is, no row may be
# blamed. A level at which one could be is refused.
set -eu

sql() {
  PGOPTIONS='-c default_transaction_isolation=read\ committed' \
    psql "$DATABASE_URL" -qAt -v ON_ERROR_STOP=1 "$@"
}

sql <<'SQL'
create table steady as select id, 'customer ' || id as customer from generate_series(1, 100) id;
create table reloaded as table steady;
create table retyped as table steady;
create materialized view refreshed as table steady;
create table progress as select false as is_done;

-- The table is locked nearly all of the time, so a query almost always waits for a rewrite.
create procedure keep_running(rewrite text) language plpgsql as $$
begin
  for step in 1..6000 loop
    exit when (select is_done from progress);
    execute rewrite;
    perform pg_sleep(0.02);
    commit;
  end loop;
end $$;
SQL

trap 'sql -c "update progress set is_done = true"; wait' EXIT
for rewrite in \
  'truncate reloaded; insert into reloaded table steady' \
  'alter table retyped alter customer type text using lower(customer)' \
  'refresh materialized view refreshed'; do
  sql -c "call keep_running('$rewrite')" &
done

export SOURCE_URL="$DATABASE_URL" WAREHOUSE_URL="$DATABASE_URL"

# Takes the source's table and the warehouse's.
check() {
  code=0
  "$PROGRAM" "$1" --warehouse-table "$2" \
    --source-position 'select 1' --warehouse-position 'select 1' > output 2>&1 || code=$?
  echo "$level, $1 and $2: $(head -1 output)"
  if [ "$level" = 'read committed' ]; then
    test "$code" = 0
  else
    test "$code" = 2
    grep -q "^rowdiff: the source's queries run at $level," output
  fi
}

for level in 'read committed' 'repeatable read' serializable; do
  sql <<SQL
alter role current_user in database :"DBNAME" set default_transaction_isolation = '$level';
SQL
  for table in reloaded retyped refreshed; do
    check steady "$table"
    check "$table" steady
  done
done
