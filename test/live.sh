#!/bin/sh
# Compares half a million rows while they're being written to and copied late. Only the rows that
# were damaged may be reported, and neither side may run more queries at once than it was allowed.
set -eu

sql() { psql "$DATABASE_URL" -qAt -v ON_ERROR_STOP=1 "$@"; }

sql <<'SQL'
create table orders (id bigint primary key, customer text, total numeric(10, 2));
insert into orders select id, 'customer ' || id, id % 1000 from generate_series(1, 500000) id;
create table copied (like orders including all);
insert into copied select * from orders;
delete from copied where id = 1001;
update copied set total = total + 1 where id in (250001, 250003);
insert into copied values (9000000001, 'ghost', 0);

create table changes (position bigserial primary key, at timestamptz, id bigint, total numeric);
create table progress as select 0::bigint as copied, false as is_done;
create table busiest (side text primary key, queries bigint);
analyze;

-- Updates, deletes and reinserts even keys. A null total in the log is a delete.
create procedure keep_writing() language plpgsql as $$
declare chosen bigint; amount numeric;
begin
  for step in 1..6000 loop
    exit when (select is_done from progress);
    chosen := 10000 * (1 + step * 7 % 50);
    amount := case when step % 3 > 0 then step end;
    delete from orders where id = chosen;
    insert into orders select chosen, 'busy', amount where amount is not null;
    insert into changes (at, id, total) values (clock_timestamp(), chosen, amount);
    commit;
    perform pg_sleep(0.02);
  end loop;
end $$;

create procedure keep_copying() language plpgsql as $$
declare change changes;
begin
  for step in 1..6000 loop
    exit when (select is_done from progress);
    for change in select * from changes where position > (select copied from progress)
        and at < clock_timestamp() - interval '0.5 s' order by position loop
      delete from copied where id = change.id;
      insert into copied select change.id, 'busy', change.total where change.total is not null;
      update progress set copied = change.position;
    end loop;
    commit;
    perform pg_sleep(0.02);
  end loop;
end $$;

create procedure keep_watching() language plpgsql as $$
begin
  for step in 1..12000 loop
    exit when (select is_done from progress);
    insert into busiest select application_name, count(*) from pg_stat_activity
      where state = 'active' and datname = current_database()
        and application_name in ('live-source', 'live-warehouse') group by 1
      on conflict (side) do update set queries = greatest(busiest.queries, excluded.queries);
    commit;
    perform pg_sleep(0.01);
  end loop;
end $$;
SQL

trap 'sql -c "update progress set is_done = true"; wait' EXIT
for job in keep_writing keep_copying keep_watching; do sql -c "call $job()" & done
for _ in $(seq 300); do
  if [ "$(sql -c 'select copied > 0 from progress')" = t ]; then break; fi
  sleep 0.1
done

code=0
SOURCE_URL="$DATABASE_URL&application_name=live-source" \
  WAREHOUSE_URL="$DATABASE_URL&application_name=live-warehouse" \
  "$PROGRAM" orders --warehouse-table copied --source-queries 2 --warehouse-queries 3 \
  --source-position 'select max(position) from changes' \
  --warehouse-position 'select copied from progress' > report || code=$?
cat report
test "$code" = 1
grep -q 'only changes on their way' report

cat > expected <<'TEXT'
Wrong rows:
  1001        missing
  250001      altered  total (off by +1)
  250003      altered  total (off by +1)
  9000000001  extra
TEXT
sed -n '/^Wrong rows:/,$p' report | diff expected -

sql -c 'select * from busiest'
test "$(sql -c "select queries <= 2 from busiest where side = 'live-source'")" = t
test "$(sql -c "select queries <= 3 from busiest where side = 'live-warehouse'")" = t
