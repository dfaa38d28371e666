#!/bin/sh
# A value has to have the same text on every server, whatever that server's defaults are. There's
# only one database here, so it gets unusual defaults, and the other side is a table of the text
# that a server with the usual ones would give.
set -eu

sql() { psql "$DATABASE_URL" -qAt -v ON_ERROR_STOP=1 "$@"; }

sql <<'SQL'
create table typed (id integer, photo bytea, lasted interval, day date, stamp timestamp,
  visits timestamptz[], ratio double precision, name text);
insert into typed values (1, 'ab', '1 day 2 hours', '2027-01-09', '2027-01-09 06:30',
  '{2027-01-09 06:30+00}', 0.1::float8 + 0.2, U&'Zo\00EB \20AC');

create table written (id integer, photo text, lasted text, day text, stamp text,
  visits text, ratio text, name text);
insert into written values (1, '\x6162', '1 day 02:00:00', '2027-01-09', '2027-01-09 06:30:00',
  '{"2027-01-09 06:30:00+00"}', '0.30000000000000004', U&'Zo\00EB \20AC');

-- Each type that's treated specially is here, beside another that can hold its value.
create table narrow as select 1::smallint as id, 1.5::money as fee, 0.1::real as ratio,
  date '2027-01-09' as day, timestamptz '2027-01-09 06:30+00' as placed, '[1,2]'::json as doc,
  array[1.5::money] as fees;
create table wide (id bigint, fee numeric(8, 4), ratio double precision, day timestamp,
  placed timestamp, doc jsonb, fees numeric[]);
set TimeZone = 'UTC';
insert into wide table narrow;

alter role current_user in database :"DBNAME" set quote_all_identifiers = on;
alter role current_user in database :"DBNAME" set bytea_output = 'escape';
alter role current_user in database :"DBNAME" set IntervalStyle = 'iso_8601';
alter role current_user in database :"DBNAME" set DateStyle = 'German';
alter role current_user in database :"DBNAME" set TimeZone = 'Asia/Tokyo';
alter role current_user in database :"DBNAME" set extra_float_digits = 0;
alter role current_user in database :"DBNAME" set client_encoding = 'LATIN1';
SQL
test "$(sql -c 'select photo, lasted, day, ratio from typed')" = 'ab|P1DT2H|09.01.2027|0.3'

export SOURCE_URL="$DATABASE_URL" WAREHOUSE_URL="$DATABASE_URL"
compare() {
  position="select ${3:-1}"
  "$PROGRAM" "$1" --warehouse-table "$2" --source-position "$position" --warehouse-position "$position"
}

compare typed written
compare written typed
for each in 1 "'0/1'::pg_lsn" 'now()'; do compare narrow wide "$each"; done

# With this database's defaults, the two ratios would have the same text.
sql -c 'create table rounded as table typed' -c 'update rounded set ratio = 0.3'
code=0
compare typed rounded > report || code=$?
cat report
test "$code" = 1
grep -qx '  1  altered  ratio (rounded)' report
