// rowdiff TABLE --source-position SQL --warehouse-position SQL
//
// Reads the options, connects to the two databases, compares the table and prints the report.
import cli
import error
import io
import semaphore
import settings
import sockets
import system
import tasks
import server/db
import ./ask { Pace }
import ./board { Patience }
import ./changes { Column }
import ./comparison { Plan, Positive }
import ./databases { Databases }
import ./json_report
import ./postgres { Postgres }
import ./ranges { PieceCount }
import ./report
import ./search { Narrowing }
import ./tables { Choice, Unsuitable }

// The databases are reached only by the SQL library's calls for reading, which refuse to write.
claim never uses db.Db except [db.one, db.all, db.raw_rows]

// Every query of a comparison is sent while its task holds a slot.
claim before Databases.occupied inside semaphore.with_permit { true }
claim before Databases.summary inside semaphore.with_permit { true }
claim before Databases.stamps inside semaphore.with_permit { true }
claim before Databases.rows inside semaphore.with_permit { true }
claim before Databases.keyless inside semaphore.with_permit { true }
claim before Databases.position inside semaphore.with_permit { true }

const trouble_exit_code: u8 = 2

// After Ctrl-C, this is how long there is to cancel the queries and put the findings in order.
const grace_period = 30s

// The two sides share a pool that holds at most 1,024 connections.
type QueryCount = Int where 1 <= it <= 500
type Timeout = Duration where it > 0s, "must be more than 0s"
type Wait = Duration where it >= 0s, "can't be negative"

// Finds the rows that differ between a live table and its copy in a warehouse.
// SOURCE_URL and WAREHOUSE_URL name the two Postgres databases.
data Options {
  table: Text,
  source_position: Text,              // a query for how far the source's changes have got
  warehouse_position: Text,           // a query for how far they have been copied
  key: Text = "id",                   // the integer column that identifies a row
  warehouse_table: Text?,             // the copy's name, if it's different
  ignore: List<Text>,                 // don't compare this column
  source_version: Text?,              // for a view, a column that changes at every write
  warehouse_version: Text?,           // the same, in the warehouse
  source_queries: QueryCount = 2,     // how many queries the source runs at once
  warehouse_queries: QueryCount = 4,  // the same, for the warehouse
  source_pause: Wait = 0s,            // how long a source connection rests after each query
  warehouse_pause: Wait = 0s,         // the same, for the warehouse
  timeout: Timeout = 30s,             // how long a query may run before its range is split
  pieces: PieceCount = 16,            // how many pieces a range is split into
  list_up_to: Positive = 1000,        // compare a range row by row once it has this few
  max_wait: Wait = 10m,               // how long a recheck waits for the warehouse to catch up
  max_rechecks: Positive = 5,         // how often to recheck a row that keeps changing
  max_failures: Positive = 20,        // stop after giving up on this many ranges in a row
  max_wrong: Positive?,               // stop searching after this many wrong rows
  time_limit: Timeout?,               // stop after this long, and report what was found
  json: Bool,                         // print the report as JSON
}

Options is cli.Cli {
  table as "TABLE"
  source_position as "--source-position SQL"
  warehouse_position as "--warehouse-position SQL"
  key as "--key COLUMN"
  warehouse_table as "--warehouse-table TABLE"
  ignore as "--ignore COLUMN"
  source_version as "--source-version COLUMN"
  warehouse_version as "--warehouse-version COLUMN"
}

fn connect(options: Options) -> Postgres {
  source_url =
    settings.postgres("SOURCE_URL") else fail settings.invalid("SOURCE_URL", "is required")
  warehouse_url =
    settings.postgres("WAREHOUSE_URL") else fail settings.invalid("WAREHOUSE_URL", "is required")
  slots = options.source_queries + options.warehouse_queries

  original = Choice {
    table: options.table,
    version: options.source_version,
    position: options.source_position,
  }

  copied = Choice {
    table: options.warehouse_table else options.table,
    version: options.warehouse_version,
    position: options.warehouse_position,
  }

  timeout = options.timeout
  source = postgres.read_definition(postgres.open(source_url, slots), :source, original, timeout)
  warehouse =
    postgres.read_definition(postgres.open(warehouse_url, slots), :warehouse, copied, timeout)

  // The comparison has sessions of its own, since their time limit depends on the server's.
  Postgres.new(
    postgres.open(postgres.with_time_limit(source_url, source, timeout), slots),
    postgres.open(postgres.with_time_limit(warehouse_url, warehouse, timeout), slots),
    tables.match_up(source, warehouse, options.key, options.ignore),
  )
}

fn plan_for(options: Options, columns: List<Column>) -> Plan {
  Plan {
    columns,
    pace: Pace {
      timeout: options.timeout,
      source_pause: options.source_pause,
      warehouse_pause: options.warehouse_pause,
    },
    narrowing: Narrowing { pieces: options.pieces, list_up_to: options.list_up_to },
    source_slots: options.source_queries,
    warehouse_slots: options.warehouse_queries,
    max_wait: options.max_wait,
    max_rechecks: options.max_rechecks,
    patience: Patience { max_failures: options.max_failures, max_wrong: options.max_wrong },
  }
}

fn report_trouble(message: Str) -> u8 {
  io.report(trouble_exit_code, "rowdiff: {system.unquoted_line(message)}")
}

fn main() -> u8 {
  // Once the options are read, only a comparison in which every row matched can end in 0.
  claim if result == 0 {
    cli.read<Options> failed _ or any comparison.run(_) returned outcome {
      outcome.wrong.size == 0
        and outcome.keyless.source == 0
        and outcome.keyless.warehouse == 0
        and every stretch in outcome.coverage.stretches { stretch.verdict is :matching }
    }
  }

  options = cli.read<Options>("rowdiff") catch e { return cli.report(e) }
  connected = connect(options) catch e {
    return match e {
      Unsuitable(problem) => report_trouble(problem.message)
      settings.Invalid(problem) => report_trouble("{problem}")
      error.Error(problem) => report_trouble(problem.operator_message())
    }
  }

  plan = plan_for(options, connected.columns)
  (outcome, received) = with Databases = connected {
    sockets.until_signal([:int, :term, :hup], grace_period, () => {
      tasks.limit_waits(options.time_limit else forever, () => comparison.run(plan))
    })
  }

  text = if options.json {
    json_report.text(plan.columns, outcome)
  } else {
    report.text(plan.columns, outcome)
  }

  io.write_stdout(text) catch e { return report_trouble("the report is incomplete: {e}") }

  if received is some(signal) { Signals.exit_with_signal(signal) }
  report.conclude(outcome).exit_code
}
