import fake_net
import server/test_db
import ./ranges { every_key }

const schema: Sql = """
  create table live (id integer primary key, "a b" text, c text, total numeric(8, 2), at timestamptz, doc json);
  create table copied (id bigint, "a b" varchar(9), c text, total numeric(12, 4), at timestamp, doc jsonb);
  insert into live values (1, 'x', null, 1.5, '2027-01-09 07:30+01', json_build_object('b', 1, 'a', 2));
  insert into copied values (1, 'x', null, 1.5, '2027-01-09 06:30', jsonb_build_object('a', 2, 'b', 1))
  """

with fake_net.Network = test_db.network(),
  Net = fake_net.FakeNet {},
  test_db.TestDb = test_db.new([], [schema])

// Runs the statements, and then asks a question of both sides.
fn after<T: Copy + Owned>(
  statements: [Sql],
  position: Str = "select 1",
  version: Text? = none,
  question: fn(Server) -> T fails error.Error,
) -> (T, T) {
  test_db.connect(database => {
    with db.Db = database {
      for statement in statements { _ = db.execute(db.unchecked(statement)) }
    }

    source = read_definition(database, :source, Choice { table: "live", version, position }, 5s)
    warehouse =
      read_definition(database, :warehouse, Choice { table: "copied", version, position }, 5s)
    both = Postgres.new(
      database.for_background(),
      database.for_background(),
      tables.match_up(source, warehouse, "id", []),
    )
    (question(both.source), question(both.warehouse))
  })
}

fn agree_after(statements: [Sql]) -> Bool {
  (source, warehouse) = after(statements, question: server => server.summary(every_key))
  source.checksum == warehouse.checksum
}

test "equal values have the same checksum, though their types differ" { expect agree_after([]) }

test "an empty text isn't a null" { expect not agree_after(["update copied set c = ''"]) }

test "text that moves to the next column changes the checksum" {
  expect not agree_after([
    `update live set "a b" = 'x,y', c = 'z'`,
    `update copied set "a b" = 'x', c = 'y,z'`,
  ])
}

test "a row that moves to another key changes the checksum" {
  expect not agree_after(["update copied set id = 2"])
}

test "two more copies of a row change the checksum" {
  expect not agree_after(["insert into copied select copied.* from copied, generate_series(1, 2)"])
}

test "a range has both of its ends, and no keyless row" {
  added: Sql = "insert into copied (id) values (2), (3), (4), (null), (9223372036854775807)"
  (source, warehouse) = after([added], question: server => {
    range = Range { low: 2, high: 3 }
    (
      server.summary(range).count,
      server.stamps(range).size,
      server.occupied(every_key),
      server.keyless(),
    )
  })

  expect source == (0, 0, Range { low: 1, high: 1 }, 0)
  expect warehouse == (2, 2, Range { low: 1, high: Int.max_value() }, 1)
}

test "a row comes with its values, and the stamp that a listing gives it" {
  ((rows, stamps), _) =
    after([], question: server => (server.rows([1, 2]), server.stamps(every_key)))
  expect rows.map(each => each.stamp) == stamps
  expect rows[0].values == ["x", none, "1.5", "2027-01-09 06:30:00", `{"a": 2, "b": 1}`]
}

test "a write changes a row's version, even if its values stay the same" {
  (before, _) = after([], question: server => server.stamps(every_key)[0])
  (later, _) = after(["update live set c = c"], question: server => server.stamps(every_key)[0])
  expect before.digest == later.digest and before.version != later.version
}

test "a column that's named as the version is used in place of Postgres's own" {
  (unset, _) = after([], version: "c", question: server => server.stamps(every_key)[0])
  (set, _) = after(
    ["update live set c = '7'"],
    version: "c",
    question: server => server.stamps(every_key)[0],
  )
  expect unset.version == "" and set.version == "7"
}

fn position_from(query: Str) -> Int? { after([], query, question: server => server.position()).0 }

test "a position is a number, a place in the log or a time" {
  expect position_from("select 7 -- a comment") == 7
  expect position_from("select '1/A'::pg_lsn") == 4_294_967_306
  expect position_from("select timestamptz '1970-01-01 01:00:01.000002+01'") == 1_000_002
  expect position_from("select id from live where false") is none
}
