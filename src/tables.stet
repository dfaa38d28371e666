// Reads the two tables' definitions from Postgres, and works out the SQL that compares them.
import sql
import server/db
import server/row
import ./changes { Column, ColumnKind }
import ./databases { Side }

// What the user said about one side.
pub data Choice {
  table: Text,
  version: Text?,  // A column that changes at every write. Postgres's own xmin is the default.
  position: Text,  // A query.
}

// The fields are pieces of SQL. Names in them were quoted by the server.
pub data Table {
  name: Sql,
  key: Sql,
  version: Sql,
  values: List<Sql>,  // Each compared column as text.
  position: Sql,      // As a bigint.
}

pub data Tables { source: Table, warehouse: Table, columns: List<Column> }

// The tables can't be compared as the user asked.
pub data Unsuitable { message: Text }

data Relation is sql.Row { quoted: Text, has_xmin: Bool, is_filtered: Bool }
data Attribute is sql.Row { name: Text, quoted: Text, type_name: Text }

// One side, as its database describes it.
pub type Definition {
  side: Side,
  choice: Choice,
  relation: Relation,
  attributes: List<Attribute>,
  position_type: Text,
  interval_style: Text,
}

pub fn read_definition(side: Side, choice: Choice) -> Definition {
  relation = db.one<Relation>(db.unchecked("""
    select oid::regclass::text as quoted, relkind in ('r', 'p', 'm') as has_xmin,
      row_security_active(oid) and current_setting('row_security') = 'off' as is_filtered
    from pg_class where oid = to_regclass({choice.table})
    """))
    else fail Unsuitable { message: "the {side} has no table {choice.table}" }

  if relation.is_filtered {
    fail Unsuitable {
      message: "row-level security may hide some of the {side}'s rows, so use a role that bypasses it",
    }
  }

  // At a higher level a query takes its snapshot before it waits for a lock, and then sees no rows
  // in a table that was reloaded meanwhile. The SQL library doesn't let a read choose its level.
  isolation = setting("transaction_isolation")
  if isolation is "repeatable read" | "serializable" {
    fail Unsuitable {
      message: "the {side}'s queries run at {isolation}, where a table that's being reloaded looks empty, so run this there: alter role current_user set default_transaction_isolation = 'read committed'",
    }
  }

  attributes = db.all<Attribute>(db.unchecked("""
    select attname::text as name, quote_ident(attname) as quoted,
      coalesce(nullif(typbasetype, 0), atttypid)::regtype::text as type_name
    from pg_attribute join pg_type on pg_type.oid = atttypid
    where attrelid = to_regclass({choice.table}) and attnum > 0 and not attisdropped
    order by attnum
    """))

  position_type =
    row.required(db.one<Text>(db.unchecked("select pg_typeof({position_query(choice)})::text")))
  interval_style = setting("IntervalStyle")
  Definition { side, choice, relation, attributes, position_type, interval_style }
}

fn setting(name: Str) -> Text {
  row.required(db.one<Text>(db.unchecked("select current_setting({name})")))
}

// Every column of the source is compared, unless it's ignored. The warehouse may have others.
pub fn match_up(source: Definition, warehouse: Definition, key: Str, ignored: [Text]) -> Tables {
  for name in ignored { _ = source.attribute(name) }
  if source.position_kind() != warehouse.position_kind() {
    fail Unsuitable {
      message: "the source's position is of type {source.position_type}, but the warehouse's is {warehouse.position_type}",
    }
  }

  // We ask both sides for one style, but a setting in an address wins over ours.
  if source.interval_style != warehouse.interval_style {
    fail Unsuitable {
      message: "the source's IntervalStyle is {source.interval_style}, but the warehouse's is {warehouse.interval_style}, so equal values would differ",
    }
  }

  var tables = Tables { source: source.table(key), warehouse: warehouse.table(key), columns: [] }
  for original in source.attributes {
    if original.name == key or ignored.has(original.name) { continue }
    copied = warehouse.attribute(original.name)
    tables.source.values.push(as_text(original, copied.type_name))
    tables.warehouse.values.push(as_text(copied, original.type_name))
    tables.columns.push(Column { name: original.name, kind: column_kind(original.type_name) })
  }

  tables
}

fn Definition.attribute(self, name: Str) -> Attribute {
  @attributes.first_where(attribute => attribute.name == name)
    else fail Unsuitable { message: "the {@side}'s table has no column {name}" }
}

fn Definition.table(self, key_name: Str) -> Table {
  key = @attribute(key_name)
  if not is_integer(key.type_name) {
    fail Unsuitable {
      message: "the key has to be an integer, but the {@side}'s is {key.type_name}",
    }
  }

  query = position_query(@choice)
  position: Sql = match @position_kind() {
    :integer => "{query}::bigint"
    :log_position => "({query} - '0/0'::pg_lsn)::bigint"
    :time => "(extract(epoch from {query}) * 1000000)::bigint"
  }

  Table {
    name: sql_name(@relation.quoted),
    key: sql_name(key.quoted),
    version: @version(),
    values: [],
    position,
  }
}

fn Definition.version(self) -> Sql {
  if @choice.version is some(name) {
    return "coalesce({sql_name(@attribute(name).quoted)}::text, '')"
  }

  if @relation.has_xmin { return "xmin::text" }
  fail Unsuitable {
    message: "the {@side}'s rows have no versions, so give --{@side}-version a column that changes at every write",
  }
}

type PositionKind = integer | log_position | time

// A time with no zone is refused, since hours of error could blame rows that are on their way.
fn Definition.position_kind(self) -> PositionKind {
  if is_integer(@position_type) { return :integer }
  match @position_type {
    "pg_lsn" => :log_position
    "timestamp with time zone" => :time
    else => fail Unsuitable {
      message: "the {@side}'s position has to be an integer, a pg_lsn or a timestamptz, but is {@position_type}",
    }
  }
}

// The library won't send a statement that has either of these characters in a name.
fn sql_name(quoted: Str) -> Sql {
  if quoted.contains(`""`) or quoted.has('\\') {
    fail Unsuitable {
      message: "a name can't have a quotation mark or a backslash, as {quoted} does",
    }
  }

  sql.any_sql(quoted)
}

fn position_query(choice: Choice) -> Sql {
  "({sql.any_sql(choice.position.trim().trim_suffix(";"))})"
}

fn is_integer(type_name: Str) -> Bool { type_name is "smallint" | "integer" | "bigint" }

// Warehouses often use wider types, so equal values are made to have the same text.
fn as_text(attribute: Attribute, other_type: Str) -> Sql {
  column = sql_name(attribute.quoted)
  match attribute.type_name {
    "numeric" | "money" => "trim_scale({column}::numeric)::text"
    "timestamp with time zone" => "({column} at time zone 'UTC')::text"
    "json" if other_type == "jsonb" => "{column}::jsonb::text"
    else => "{column}::text"
  }
}

fn column_kind(type_name: Str) -> ColumnKind {
  if is_integer(type_name) { return :number }
  match type_name {
    "numeric" | "money" | "real" | "double precision" => :number
    "date" | "timestamp with time zone" | "timestamp without time zone" => :time
    else => :other
  }
}
