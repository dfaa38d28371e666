import fake_net
import server/test_db

const schema: Sql = """
  create table orders (id integer, "Full Name" text, total numeric, placed timestamptz);
  create table copied (placed timestamp, total numeric, "Full Name" text, id bigint, loaded date);
  create table narrow (id bigint, total numeric);
  create table odd (id bigint, "a""b" text);
  create view latest as select * from copied
  """

with fake_net.Network = test_db.network(),
  Net = fake_net.FakeNet {},
  test_db.TestDb = test_db.new([], [schema])

fn choice(table: Str, position: Str = "select 1;", version: Text? = none) -> Choice {
  Choice { table, version, position }
}

// Returns the columns that would be compared, or why the tables can't be.
fn compared(
  warehouse: Choice,
  key: Str = "id",
  ignored: List<Text> = [],
  source: Str = "orders",
) -> Text {
  test_db.connect(connection => with db.Pool = db.new_pool(), db.Db = connection {
    tables = match_up(
      read_definition(:source, choice(source)),
      read_definition(:warehouse, warehouse),
      key,
      ignored,
    ) catch Unsuitable(problem) {
      return problem.message
    }

    tables.columns.map(column => "{column.name}: {column.kind}").join(", ")
  })
}

test "the source's columns are compared, apart from the key and those that are ignored" {
  expect compared(choice("public.copied")) == "Full Name: other, total: number, placed: time"
  expect compared(choice("narrow"), ignored: ["Full Name", "placed"]) == "total: number"
  expect compared(choice("latest", version: "loaded"), ignored: ["Full Name", "placed"])
    == "total: number"
}

test "tables that can't be compared are refused" {
  expect compared(choice("absent")) == "the warehouse has no table absent"
  expect compared(choice("narrow")) == "the warehouse's table has no column Full Name"
  expect compared(choice("copied"), ignored: ["totl"]) == "the source's table has no column totl"
  expect compared(choice("copied"), key: "total")
    == "the key has to be an integer, but the source's is numeric"
  expect compared(choice("latest"))
    == "the warehouse's rows have no versions, so give --warehouse-version a column that changes at every write"
}

test "a column whose name can't be sent is refused, unless it's ignored" {
  expect compared(choice("odd"), source: "odd")
    == `a name can't have a quotation mark or a backslash, as "a""b" does`
  expect compared(choice("odd"), ignored: [`a"b`], source: "odd") == ""
}

test "positions that can't be compared are refused" {
  expect compared(choice("copied", "select '0/1'::pg_lsn"))
    == "the source's position is of type integer, but the warehouse's is pg_lsn"
  expect compared(choice("copied", "select max(placed) from copied"))
    == "the warehouse's position has to be an integer, a pg_lsn or a timestamptz, but is timestamp without time zone"
}
