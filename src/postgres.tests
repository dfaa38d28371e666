import fake_net
import server/test_db
import ./ranges { every_key }

const schema: Sql = """
  create table live (id integer primary key, "a b" text, c text, total numeric(8, 2), at timestamptz, doc json);
  create table copied (id bigint, "a b" varchar(9), c text, total numeric(12, 4), at timestamp, doc jsonb);
  insert into live values (1, 'x', null, 1.5, '2027-01-09 07:30+01', json_build_object('b', 1, 'a', 2));
  insert into copied values (1, 'x', null, 1.5, '2027-01-09 06:30', jsonb_build_object('a', 2, 'b', 1))
  """

with fake_net.Network = test_db.network(),
  Net = fake_net.FakeNet {},
  test_db.TestDb = test_db.new([], [schema])

// Runs the statements, and then asks a question of both sides.
fn after<T: Copy + Owned>(
  statements: [Sql],
  position: Str = "select 1",
  version: Text? = none,
  question: fn(Server) -> T fails error.Error,
) -> (T, T) {
  test_db.connect(database => {
    with db.Db = database {
      for statement in statements { _ = db.execute(db.unchecked(statement)) }
    }

    source = read_definition(database, :source, Choice { table: "live", version, position }, 5s)
    warehouse =
      read_definition(database, :warehouse, Choice { table: "copied", version, position }, 5s)
    both = Postgres.new(
      database.for_background(),
      database.for_background(),
      tables.match_up(source, warehouse, "id", []),
    )
    (question(both.source), question(both.warehouse))
  })
}

fn agree_after(statements: [Sql]) -> Bool {
  (source, warehouse) = after(statements, question: server => server.summary(every_key))
  source.checksum == warehouse.checksum
}

test "equal values have the same checksum, though their types differ" { expect agree_after([]) }

// Postgres can copy each of `values` from the one type to the other. No two of them are equal.
data Widening { from: Sql, to: Sql, values: List<Text> }

const integers: List<Text> = ["0", "-7", "1000000", "1000001"]
const decimals: List<Text> = ["0", "1.5", "-1.5", "15", "0.01", "1000000"]

const floats: List<Text> =
  decimals + ["0.1", "0.00001", "1e15", "3e38", "1e-45", "NaN", "-Infinity"]

const days: List<Text> = ["2027-01-09", "2027-01-10", "0044-03-15 BC", "infinity"]
const times: List<Text> = days + ["2027-01-09 06:30", "2027-01-09 06:30:00.000001"]
const texts: List<Text> = ["", "a", "A", "a ", "NULL", "a,b"]

const widenings: List<Widening> = [
  Widening { from: "integer", to: "bigint", values: integers },
  Widening { from: "integer", to: "numeric(12, 2)", values: integers },
  Widening { from: "integer", to: "real", values: integers },
  Widening { from: "bigint", to: "float8", values: integers + ["1000000000000000"] },
  Widening { from: "numeric(9, 2)", to: "numeric(12, 4)", values: decimals },
  Widening { from: "numeric(9, 2)", to: "float8", values: decimals },
  Widening { from: "money", to: "numeric(12, 4)", values: decimals },
  Widening { from: "real", to: "float8", values: floats },
  Widening { from: "float8", to: "float8", values: floats + ["0.10000000149011612"] },
  Widening { from: "float8", to: "numeric", values: floats + ["1e300", "1e-300"] },
  Widening { from: "date", to: "timestamp", values: days },
  Widening { from: "date", to: "timestamptz", values: days },
  Widening { from: "timestamptz", to: "timestamp", values: times },
  Widening { from: "varchar(9)", to: "text", values: texts },
  Widening { from: "json", to: "jsonb", values: ["[1,2]", "[2,1]", "1", "null"] },
]

// Makes a table that holds `value` as a `type`, and also inside each kind of domain and array. It
// has a row for each pair of the values, `a` and `b`, whose key is made of their two positions.
fn table_of_pairs(name: Sql, type: Sql, value: Sql, values: [Text]) -> List<Sql> {
  [
    "drop table {name}",
    "create domain {name}_inner as {type}",
    "create domain {name}_outer as {name}_inner",
    "create domain {name}_list as {name}_outer[]",
    """
      create table {name} as
      select id, item, item::{name}_inner as once, item::{name}_outer as twice,
        array[[item, null]] as grid, array[item]::{name}_list as list
      from (select a_at * 100 + b_at as id, {value}::{type} as item
        from unnest({values}::text[] || null::text) with ordinality a (a, a_at),
          unnest({values}::text[] || null::text) with ordinality b (b, b_at)) pairs
      """,
  ]
}

test "values in different types are the same just when they're equal" {
  widening = each(widenings)
  (narrow, wide): (Sql, Sql) = each(("live", "copied"), ("copied", "live"))
  statements = table_of_pairs(narrow, widening.from, "a", widening.values)
    + table_of_pairs(wide, widening.to, "b::{widening.from}", widening.values)
  (source, warehouse) = after(statements, question: server => {
    keys = server.stamps(every_key).map(stamp => stamp.key)
    server.rows(keys).sorted_by(each => each.stamp.key)
  })

  expect source.size >= 25 and source.size == warehouse.size
  for at, original in source {
    copied = warehouse[at]
    is_equal = original.stamp.key / 100 == original.stamp.key % 100
    expect (original.stamp.digest == copied.stamp.digest) == is_equal
    for column, value in original.values { expect (value == copied.values[column]) == is_equal }
  }
}

fn agree_with_column(original: Sql, copied: Sql) -> Bool {
  agree_after([
    "drop table live, copied",
    "create table live as select 1 as id, {original} as value",
    "create table copied as select 1 as id, {copied} as value",
  ])
}

test agree_with_column {
  "0.1::real", "0.1::float8"                             => true
  "0.1::real", "0.100000001::float8"                     => false
  "'Infinity'::real", "1e300::float8"                    => false
  "0::real", "1e-300::float8"                            => false
  "9007199254740993", "9007199254740992::float8"         => false
  "date '2027-01-09'", "timestamp '2027-01-09 00:00:01'" => false
  "array[1.5, 2]", "array[2, 1.5]"                       => false
  "array[1.5, 2]", "array[[1.5], [2]]"                   => false
  "array[]::numeric[]", "null::numeric[]"                => false
}

test "an empty text isn't a null" { expect not agree_after(["update copied set c = ''"]) }

test "text that moves to the next column changes the checksum" {
  expect not agree_after([
    `update live set "a b" = 'x,y', c = 'z'`,
    `update copied set "a b" = 'x', c = 'y,z'`,
  ])
}

test "a row that moves to another key changes the checksum" {
  expect not agree_after(["update copied set id = 2"])
}

test "two more copies of a row change the checksum" {
  expect not agree_after(["insert into copied select copied.* from copied, generate_series(1, 2)"])
}

test "a range has both of its ends, and no keyless row" {
  added: Sql = "insert into copied (id) values (2), (3), (4), (null), (9223372036854775807)"
  (source, warehouse) = after([added], question: server => {
    range = Range { low: 2, high: 3 }
    (
      server.summary(range).count,
      server.stamps(range).size,
      server.occupied(every_key),
      server.keyless(),
    )
  })

  expect source == (0, 0, Range { low: 1, high: 1 }, 0)
  expect warehouse == (2, 2, Range { low: 1, high: Int.max_value() }, 1)
}

test "a row comes with its values, and the stamp that a listing gives it" {
  ((rows, stamps), _) =
    after([], question: server => (server.rows([1, 2]), server.stamps(every_key)))
  expect rows.map(each => each.stamp) == stamps
  expect rows[0].values == ["x", none, "1.5", "2027-01-09 06:30:00", `{"a": 2, "b": 1}`]
}

test "a write changes a row's version, even if its values stay the same" {
  (before, _) = after([], question: server => server.stamps(every_key)[0])
  (later, _) = after(["update live set c = c"], question: server => server.stamps(every_key)[0])
  expect before.digest == later.digest and before.version != later.version
}

test "a column that's named as the version is used in place of Postgres's own" {
  (unset, _) = after([], version: "c", question: server => server.stamps(every_key)[0])
  (set, _) = after(
    ["update live set c = '7'"],
    version: "c",
    question: server => server.stamps(every_key)[0],
  )
  expect unset.version == "" and set.version == "7"
}

fn position_from(query: Str) -> Int? { after([], query, question: server => server.position()).0 }

test "a position is a number, a place in the log or a time" {
  expect position_from("select 7 -- a comment") == 7
  expect position_from("select '1/A'::pg_lsn") == 4_294_967_306
  expect position_from("select timestamptz '1970-01-01 01:00:01.000002+01'") == 1_000_002
  expect position_from("select id from live where false") is none
}
