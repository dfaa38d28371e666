// Reads the two tables' definitions from Postgres, and works out the SQL that compares them.
import sql
import server/db
import server/row
import ./changes { Column, ColumnKind }
import ./databases { Side }

// What the user said about one side.
pub data Choice {
  table: Text,
  version: Text?,  // A column that changes at every write. Postgres's own xmin is the default.
  position: Text,  // A query.
}

// The fields are pieces of SQL. Names in them were quoted by the server.
pub data Table {
  name: Sql,
  key: Sql,
  version: Sql,
  values: List<Sql>,  // Each compared column as text.
  position: Sql,      // As a bigint.
}

pub data Tables { source: Table, warehouse: Table, columns: List<Column> }

// The tables can't be compared as the user asked.
pub data Unsuitable { message: Text }

data Relation is sql.Row { quoted: Text, has_xmin: Bool, is_filtered: Bool }
data Attribute is sql.Row { name: Text, quoted: Text, type_name: Text }

// One side, as its database describes it.
pub type Definition {
  side: Side,
  choice: Choice,
  relation: Relation,
  attributes: List<Attribute>,
  position_type: Text,
  interval_style: Text,
  pub readonly statement_timeout: Duration?,  // The server's own limit for a query.
}

pub fn read_definition(side: Side, choice: Choice) -> Definition {
  relation = db.one<Relation>(db.unchecked("""
    select oid::regclass::text as quoted, relkind in ('r', 'p', 'm') as has_xmin,
      row_security_active(oid) and current_setting('row_security') = 'off' as is_filtered
    from pg_class where oid = to_regclass({choice.table})
    """))
    else fail Unsuitable { message: "the {side} has no table {choice.table}" }

  if relation.is_filtered {
    fail Unsuitable {
      message: "row-level security may hide some of the {side}'s rows, so use a role that bypasses it",
    }
  }

  // At a higher level a query takes its snapshot before it waits for a lock, and then sees no rows
  // in a table that was reloaded meanwhile. The SQL library doesn't let a read choose its level.
  isolation = select<Text>("current_setting('transaction_isolation')")
  if isolation is "repeatable read" | "serializable" {
    fail Unsuitable {
      message: "the {side}'s queries run at {isolation}, where a table that's being reloaded looks empty, so run this there: alter role current_user set default_transaction_isolation = 'read committed'",
    }
  }

  // A domain goes by the name of the type that it's made from, however deep, and even in an array.
  attributes = db.all<Attribute>(db.unchecked("""
    with recursive unwrapped (position, name, type_id, brackets, depth) as (
      select attnum, attname::text, atttypid, '', 0 from pg_attribute
      where attrelid = to_regclass({choice.table}) and attnum > 0 and not attisdropped
      union all
      select position, name, coalesce(nullif(typbasetype, 0), typelem),
        brackets || case when typtype = 'd' then '' else '[]' end, depth + 1
      from unwrapped join pg_type on oid = type_id
      where (typtype = 'd' or (typcategory = 'A' and typelem <> 0))
    )
    select distinct on (position) name, quote_ident(name) as quoted,
      {type_name("type_id")} || brackets as type_name
    from unwrapped order by position, depth desc
    """))

  Definition {
    side,
    choice,
    relation,
    attributes,
    position_type: select<Text>(type_name("pg_typeof({position_query(choice)})")),
    interval_style: select<Text>("current_setting('IntervalStyle')"),
    statement_timeout: read_statement_timeout(),
  }
}

fn select<T: sql.Row + Owned>(expression: Sql) -> T {
  row.required(db.one<T>(db.unchecked("select {expression}")))
}

fn read_statement_timeout() -> Duration? {
  limit: Sql = "current_setting('statement_timeout')::interval"
  ms = select<Int>("(extract(epoch from {limit}) * 1000)::bigint")
  if ms > 0 { Duration.from_ms(ms) } else { none }
}

// With quote_all_identifiers on, the server puts even a name like date in quotes.
fn type_name(type_id: Sql) -> Sql { "btrim({type_id}::regtype::text, '\"')" }

// Every column of the source is compared, unless it's ignored. The warehouse may have others.
pub fn match_up(source: Definition, warehouse: Definition, key: Str, ignored: [Text]) -> Tables {
  for name in ignored { _ = source.attribute(name) }
  if source.position_kind() != warehouse.position_kind() {
    fail Unsuitable {
      message: "the source's position is of type {source.position_type}, but the warehouse's is {warehouse.position_type}",
    }
  }

  // We ask both sides for one style, but a setting in an address wins over ours.
  if source.interval_style != warehouse.interval_style {
    fail Unsuitable {
      message: "the source's IntervalStyle is {source.interval_style}, but the warehouse's is {warehouse.interval_style}, so equal values would differ",
    }
  }

  var tables = Tables { source: source.table(key), warehouse: warehouse.table(key), columns: [] }
  for original in source.attributes {
    if original.name == key or ignored.has(original.name) { continue }
    copied = warehouse.attribute(original.name)
    tables.source.values.push(original.text_beside(copied))
    tables.warehouse.values.push(copied.text_beside(original))
    tables.columns.push(Column { name: original.name, kind: column_kind(original.type_name) })
  }

  tables
}

fn Definition.attribute(self, name: Str) -> Attribute {
  @attributes.first_where(attribute => attribute.name == name)
    else fail Unsuitable { message: "the {@side}'s table has no column {name}" }
}

fn Definition.table(self, key_name: Str) -> Table {
  key = @attribute(key_name)
  if not is_integer(key.type_name) {
    fail Unsuitable {
      message: "the key has to be an integer, but the {@side}'s is {key.type_name}",
    }
  }

  query = position_query(@choice)
  position: Sql = match @position_kind() {
    :integer => "{query}::bigint"
    :log_position => "({query} - '0/0'::pg_lsn)::bigint"
    :time => "(extract(epoch from {query}) * 1000000)::bigint"
  }

  Table {
    name: sql_name(@relation.quoted),
    key: sql_name(key.quoted),
    version: @version(),
    values: [],
    position,
  }
}

fn Definition.version(self) -> Sql {
  if @choice.version is some(name) {
    return "coalesce({sql_name(@attribute(name).quoted)}::text, '')"
  }

  if @relation.has_xmin { return "xmin::text" }
  fail Unsuitable {
    message: "the {@side}'s rows have no versions, so give --{@side}-version a column that changes at every write",
  }
}

type PositionKind = integer | log_position | time

// A time with no zone is refused, since hours of error could blame rows that are on their way.
fn Definition.position_kind(self) -> PositionKind {
  if is_integer(@position_type) { return :integer }
  match @position_type {
    "pg_lsn" => :log_position
    "timestamp with time zone" => :time
    else => fail Unsuitable {
      message: "the {@side}'s position has to be an integer, a pg_lsn or a timestamptz, but is {@position_type}",
    }
  }
}

// The library won't send a statement that has either of these characters in a name.
fn sql_name(quoted: Str) -> Sql {
  if quoted.contains(`""`) or quoted.has('\\') {
    fail Unsuitable {
      message: "a name can't have a quotation mark or a backslash, as {quoted} does",
    }
  }

  sql.any_sql(quoted)
}

fn position_query(choice: Choice) -> Sql {
  "({sql.any_sql(choice.position.trim().trim_suffix(";"))})"
}

fn is_integer(type_name: Str) -> Bool { type_name is "smallint" | "integer" | "bigint" }

fn Attribute.text_beside(self, other: Attribute) -> Sql {
  as_text(sql_name(@quoted), @type_name, other.type_name)
}

// Warehouses often use wider types, so equal values are made to have the same text.
fn as_text(value: Sql, own_type: Str, other_type: Str) -> Sql {
  if own_type.strip_suffix("[]") is some(own_item)
      and other_type.strip_suffix("[]") is some(other_item)
      and may_be_written_differently(own_item, other_item) {
    items: Sql = "array(select {as_text("item", own_item, other_item)} from unnest({value}) item)"
    return "case when {value} is not null then concat(array_dims({value}), {items}) end"
  }

  is_other_number = other_type != own_type and column_kind(other_type) is :number
  match own_type {
    "numeric" | "money" => "trim_scale({value}::numeric)::text"
    "double precision" if other_type == "real" => without_exponent(as_real_if_exact(value))
    "real" | "double precision" if is_other_number => without_exponent("{value}::text")
    "date" if other_type != own_type and column_kind(other_type) is :time =>
      "{value}::timestamp::text"
    "timestamp with time zone" => "({value} at time zone 'UTC')::text"
    "json" if other_type == "jsonb" => "{value}::jsonb::text"
    else => "{value}::text"
  }
}

// An array is slow to take apart, so that's done only for items of these types. The order of the
// two mustn't matter, since both sides have to make the same choice.
fn may_be_written_differently(a: Str, b: Str) -> Bool {
  if a == b { return a is "numeric" | "money" }
  if a is "json" | "jsonb" { return b is "json" | "jsonb" }
  column_kind(a) == column_kind(b) and column_kind(a) is not :other
}

fn without_exponent(float_text: Sql) -> Sql { "({float_text})::numeric::text" }

// A copier widens the real 0.1 to 0.1 or to 0.10000000149011612, and both are faithful. The first
// test keeps the cast from failing.
fn as_real_if_exact(double: Sql) -> Sql {
  """
    case when abs({double}) not between 1.4e-45 and 3.4028235e38 then {double}::text
      when {double} = {double}::real then {double}::real::text else {double}::text end
    """
}

fn column_kind(type_name: Str) -> ColumnKind {
  if is_integer(type_name) { return :number }
  match type_name {
    "numeric" | "money" | "real" | "double precision" => :number
    "date" | "timestamp with time zone" | "timestamp without time zone" => :time
    else => :other
  }
}
