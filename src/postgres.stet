// Answers the questions of the port Databases from two Postgres servers.
import error
import settings
import sql
import tasks
import server/db
import server/row
import ./changes { Column }
import ./databases { Databases, Reply, Row, Side, Stamp, Summary }
import ./ranges { Range }
import ./tables { Choice, Definition, Table, Unsuitable }

type Server { database: db.Database, table: Table }
pub type Postgres { source: Server, warehouse: Server, pub readonly columns: List<Column> }

// `slots` is the total for both sides, because two databases on one server share a count.
pub fn open(url: settings.Postgres, slots: Int) -> db.Database {
  // A query takes one core and can't write, and a value has the same text on every server.
  // With row_security off, a query fails if a policy could leave out some of its rows.
  tuned = url
    .with_setting("max_parallel_workers_per_gather", "0")
    .with_setting("default_transaction_read_only", "on")
    .with_setting("row_security", "off")
    .with_setting("bytea_output", "hex")
    .with_setting("IntervalStyle", "postgres")

  var database = db.open(tuned, db.all_serializable())
  database.set_max_connections(slots + 2)    // The library warns about a pool of fewer than four.
  database.set_transaction_timeout(forever)  // Each query is given its own time limit.
  database.batch_reads = false               // Or a slow query could make a quick one time out.
  database
}

// The library takes only a literal as a setting, so --timeout is rounded up to one of these.
const server_limits: List<(Duration, Literal)> = [
  (1s, "1s"),
  (2s, "2s"),
  (4s, "4s"),
  (8s, "8s"),
  (15s, "15s"),
  (30s, "30s"),
  (1m, "1min"),
  (2m, "2min"),
  (4m, "4min"),
  (8m, "8min"),
  (15m, "15min"),
  (30m, "30min"),
  (1h, "1h"),
  (2h, "2h"),
]

// Has the server stop a query too, for when we're suspended or cut off and can't cancel it. A limit
// of the server's own is never raised.
pub fn with_time_limit(
  url: settings.Postgres,
  definition: Definition,
  timeout: Duration,
) -> settings.Postgres {
  (limit, written) = server_limits.first_where(((each, _)) => each >= timeout) else return url
  if definition.statement_timeout is some(own) and own <= limit { return url }
  url.with_setting("statement_timeout", written)
}

// It has a pool of its own, so that its connection is closed before the comparison starts.
pub fn read_definition(
  database: db.Database,
  side: Side,
  choice: Choice,
  timeout: Duration,
) -> Definition {
  with db.Pool = db.new_pool(), db.Db = database {
    tasks.limit_waits(timeout, () => tables.read_definition(side, choice)) catch error.Error(e) {
      fail Unsuitable {
        message: "can't read the {side}'s table or position: {e.operator_message()}",
      }
    }
  }
}

pub fn Postgres.new(
  take source: db.Database,
  take warehouse: db.Database,
  matched: tables.Tables,
) -> Postgres {
  Postgres {
    source: Server { database: source, table: matched.source },
    warehouse: Server { database: warehouse, table: matched.warehouse },
    columns: matched.columns,
  }
}

fn Postgres.server(self, side: Side) -> read Server {
  if side is :source { @source } else { @warehouse }
}

pub Postgres is Databases {
  fn occupied(self, side: Side, range: Range) -> Databases.occupied {
    :ok(reply(() => @server(side).occupied(range)))
  }

  fn summary(self, side: Side, range: Range) -> Databases.summary {
    :ok(reply(() => @server(side).summary(range)))
  }

  fn stamps(self, side: Side, range: Range) -> Databases.stamps {
    :ok(reply(() => @server(side).stamps(range)))
  }

  fn rows(self, side: Side, keys: [Int]) -> Databases.rows {
    :ok(reply(() => @server(side).rows(keys)))
  }

  fn keyless(self, side: Side) -> Databases.keyless { :ok(reply(() => @server(side).keyless())) }

  fn position(self, side: Side) -> Databases.position { :ok(reply(() => @server(side).position())) }
}

// The server's code for a statement that it canceled, as it does at its own statement_timeout.
const query_canceled = "57014"

// The library has already logged why a query failed.
fn reply<T: Owned>(query: fn() -> T fails error.Error) -> Reply<T> {
  Reply<T>.answer(query()) catch e {
    :problem(if e.code == query_canceled { :timed_out } else { :failed })
  }
}

fn Server.all<R: sql.Row + Owned>(self, query: Sql) -> List<R> {
  with db.Db = @database { db.all<R>(db.unchecked(query)) }
}

fn Server.one<R: sql.Row + Owned>(self, query: Sql) -> R {
  with db.Db = @database { row.required(db.one<R>(db.unchecked(query))) }
}

fn rows_in(table: Table, range: Range) -> Sql {
  "{table.name} where {table.key} between {range.low} and {range.high}"
}

// The first 64 bits of an MD5. The text of a `row` tells a null from an empty value, and shows
// where each value ends.
fn digest(table: Table) -> Sql {
  fields = Sql.join([table.key] + table.values, ", ")
  "('x' || left(md5(convert_to(row({fields})::text, 'UTF8')), 16))::bit(64)::bigint"
}

fn stamp_columns(table: Table) -> Sql {
  "{table.key} as key, {digest(table)} as digest, {table.version} as version"
}

fn end_columns(table: Table) -> Sql { "min({table.key}) as low, max({table.key}) as high" }

fn range_between(low: Int?, high: Int?) -> Range? { Range { low: try low, high: try high } }

data Ends is sql.Row { low: Int?, high: Int? }

fn Server.occupied(self, range: Range) -> Range? {
  ends = @one<Ends>("select {end_columns(@table)} from {rows_in(@table, range)}")
  range_between(ends.low, ends.high)
}

data Totals is sql.Row { count: Size, checksum: i128, low: Int?, high: Int? }

// Digests are added and not xored, so that two copies of a row don't cancel out.
fn Server.summary(self, range: Range) -> Summary {
  totals = @one<Totals>("""
    select count(*) as count, coalesce(sum({digest(@table)}), 0) as checksum, {end_columns(@table)}
    from {rows_in(@table, range)}
    """)
  Summary {
    count: totals.count,
    checksum: totals.checksum,
    occupied: range_between(totals.low, totals.high),
  }
}

data Listed is sql.Row { key: Int, digest: Int, version: Text }

fn Server.stamps(self, range: Range) -> List<Stamp> {
  listed = @all<Listed>("select {stamp_columns(@table)} from {rows_in(@table, range)}")
  listed.map(each => Stamp { key: each.key, digest: each.digest, version: each.version })
}

fn Server.rows(self, keys: [Int]) -> List<Row> {
  selected = Sql.join([stamp_columns(@table)] + @table.values, ", ")
  query: Sql = "select {selected} from {@table.name} where {@table.key} = any({keys})"
  fetched = with db.Db = @database { db.raw_rows(db.unchecked(query)) }
  fetched.map(cells => {
    stamp = Stamp {
      key: row.required(cells.int(0)),
      digest: row.required(cells.int(1)),
      version: row.required(cells.as_text(2)),
    }

    Row { stamp, values: List.filled_by(@table.values.size, at => cells.as_text(3 + at)) }
  })
}

fn Server.keyless(self) -> Size {
  @one<Size>("select count(*) from {@table.name} where {@table.key} is null")
}

data Reached is sql.Row { position: Int? }

fn Server.position(self) -> Int? {
  @one<Reached>("select {@table.position} as position").position
}
