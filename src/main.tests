// These tests run the real main against Postgres. One database plays both sides.
import sql
import server/db
import server/scenarios { CommandResult, run_command, start_command, wait }
import server/test_db

const schema: Sql = """
  create table orders (id integer primary key, customer text, total numeric(8, 2), placed timestamptz);
  create table copied (id bigint, customer text, total numeric, placed timestamp);
  create table progress (made bigint, copied bigint)
  """

const rows: Sql = """
  insert into orders select id, 'customer ' || id, id * 1.25, timestamptz '2027-01-01' + id * interval '1 minute'
    from generate_series(1, 300) id;
  insert into copied select * from orders;
  insert into progress values (1, 1)
  """

const compare = "orders --warehouse-table copied --pieces 4 --list-up-to 20"
  + " --source-position 'select made from progress' --warehouse-position 'select copied from progress'"

const at_rest = "--source-position 'select 1' --warehouse-position 'select 1'"

const all_match = CommandResult {
  stdout: "Every row matches.\nKey ranges: 1 matching, 0 differing, 0 unexamined.\n",
}

// `source` and `warehouse` are added to the end of that side's address.
fn with_tables(scene: fn(), source: Str = "", warehouse: Str = "") {
  test_db.run(
    main,
    [],
    autostart: false,
    settings: ["SOURCE_URL={test_db.url}{source}", "WAREHOUSE_URL={test_db.url}{warehouse}"],
    existing: [schema],
    inserts: [rows],
    scene,
  )
}

fn execute(statement: Sql) {
  with db.Pool = db.new_pool(), db.Db = test_db.of_scene() {
    _ = db.execute(db.unchecked(statement))
  }
}

test "a faithful copy matches" with scenarios {
  with_tables(() => { expect run_command(compare) == all_match })
}

test "a faithful copy in wider types matches" with scenarios {
  with_tables(() => {
    execute("create domain amount as numeric(8, 2)")
    execute("create domain price as amount")
    execute("""
      create table narrow as select 1 as id, date '2027-01-09' as day, 0.1::real as ratio,
        0.00001::float8 as rate, 1.5::price as price, array[1.5]::numeric(8, 2)[] as fees
      """)
    execute("""
      create table wide (id bigint, day timestamp, ratio float8, rate numeric,
        price numeric(12, 4), fees numeric(12, 4)[])
      """)
    execute("insert into wide table narrow")
    expect run_command("narrow --warehouse-table wide {at_rest}") == all_match
  })
}

test "wrong rows are reported, with their patterns" with scenarios {
  with_tables(() => {
    execute("delete from copied where id = 7")
    execute("insert into copied select * from copied where id = 8")
    execute("insert into copied (id) values (5000)")
    execute("update copied set placed = placed + interval '1 hour' where id between 100 and 102")
    execute("update copied set customer = null where id in (101, 102)")
    execute("update copied set total = round(total) where id = 201")

    expected = """
      Found 7 wrong rows: 1 missing, 2 extra, 4 altered.
      Key ranges: 5 matching, 4 differing, 0 unexamined.

      Altered columns:
        placed    3 rows  keys 100 to 102  off by +1h (3)
        customer  2 rows  keys 101 to 102  null in the warehouse (2)
        total     1 row   key 201          rounded (1)

      Columns altered together:
        customer + placed  2 rows  keys 101 to 102

      Wrong rows:
        7     missing
        8     extra    2 in the warehouse, 1 in the source
        100   altered  placed (off by +1h)
        101   altered  customer (null in the warehouse), placed (off by +1h)
        102   altered  customer (null in the warehouse), placed (off by +1h)
        201   altered  total (rounded)
        5000  extra

      """
    expect run_command(compare) == CommandResult { exit_code: 1, stdout: expected }
  })
}

test "where a key is repeated, only the altered row's columns are named" with scenarios {
  with_tables(() => {
    execute("""
      create table lines as select id, item, count
      from generate_series(1, 6) id, (values ('p', 1), ('q', 50)) line (item, count)
      """)
    execute("create table lines_copy as table lines")
    execute("update lines_copy set count = 51 where item = 'q'")
    result = run_command("lines --warehouse-table lines_copy {at_rest}")
    expect result.stdout.contains(
      "Altered columns:\n  count  6 rows  keys 1 to 6  off by +1 (6)\n\nWrong rows:"
    )
  })
}

test "a change that hasn't arrived in time is unexamined, and not wrong" with scenarios {
  with_tables(() => {
    leave_a_change_on_its_way()

    expected = """
      No wrong rows were confirmed, but the comparison is incomplete.
      Key ranges: 2 matching, 0 differing, 1 unexamined.

      Unexamined keys:
        key 9  the warehouse didn't catch up in time

      """
    expect run_command("{compare} --max-wait 3s")
      == CommandResult { exit_code: 3, stdout: expected }
  })
}

test "rows with no key keep a copy from matching" with scenarios {
  with_tables(() => {
    execute("insert into copied (id) values (null), (null)")

    expected = """
      No wrong rows were confirmed, but the comparison is incomplete.
      Key ranges: 1 matching, 0 differing, 0 unexamined.
      Rows in the warehouse that have no key, and weren't compared: 2.

      """
    expect run_command(compare) == CommandResult { exit_code: 3, stdout: expected }
  })
}

// Key 9 waits for a warehouse that never catches up, so the run doesn't end by itself for a while.
fn leave_a_change_on_its_way() {
  execute("delete from orders where id = 9")
  execute("update progress set made = 2")
}

fn report_stopped_because(why: Str) -> Text {
  """
    No wrong rows were confirmed, but the comparison is incomplete.
    Key ranges: 2 matching, 0 differing, 1 unexamined.
    The run stopped early, because {why}.

    Unexamined keys:
      key 9  the run stopped first

    """
}

test "a long run shows its progress, and reports what it has at its time limit" with scenarios {
  with_tables(() => {
    leave_a_change_on_its_way()
    expect run_command("{compare} --time-limit 15s") == CommandResult {
      exit_code: 3,
      stdout: report_stopped_because("its time limit passed"),
      stderr: "rowdiff: ranges: 10 examined, 0 queued; rows: 1 to recheck, 0 wrong\n",
    }
  })
}

test "Ctrl-C prints what was found so far" with scenarios {
  with_tables(() => {
    leave_a_change_on_its_way()
    process = start_command(compare)
    wait(5s)
    process.signal(:int)
    expect process.wait_for_exit(10s) == 130
    expect process.stdout() == report_stopped_because("it was interrupted")
  })
}

test "the JSON report has every range" with scenarios {
  with_tables(() => {
    execute("update copied set customer = upper(customer), total = total * 100 where id = 4")

    group = `"group":{"rows":1,"low":"4","high":"4"}`
    expected = [
      `{"conclusion":"wrong_rows","cleared_suspects":0,"keyless_in_source":0,"keyless_in_warehouse":0,`,
      `"ranges":[{"low":"-9223372036854775808","high":"3","verdict":"matching"},`,
      `{"low":"4","high":"4","verdict":"differing"},`,
      `{"low":"5","high":"9223372036854775807","verdict":"matching"}],`,
      `"wrong_rows":[{"key":"4","problem":"altered","in_source":1,"in_warehouse":1,`,
      `"columns":{"customer":"different letter case","total":"multiplied by 100"}}],`,
      `"altered_columns":[{"column":"customer",`,
      group,
      `,"changes":{"different letter case":1}},`,
      `{"column":"total",`,
      group,
      `,"changes":{"multiplied by 100":1}}],`,
      `"altered_together":[{"columns":["customer","total"],`,
      group,
      `}]}`,
    ]
    expect run_command("{compare} --json")
      == CommandResult { exit_code: 1, stdout: expected.join("") + "\n" }

    leave_a_change_on_its_way()
    stopped = run_command("{compare} --json --time-limit 5s").stdout
    expect stopped.contains(`"conclusion":"incomplete","stopped_because":"out_of_time"`)
    expect stopped.contains(`{"low":"9","high":"9","verdict":"unexamined","reason":"not_reached"}`)
  })
}

test "a comparison that can't start exits with 2" with scenarios {
  with_tables(() => {
    expect run_command("{compare} --key number") == CommandResult {
      exit_code: 2,
      stderr: "rowdiff: the source's table has no column number\n",
    }

    expect run_command("{compare} --timeout 0s").exit_code == 2
    expect run_command("orders").exit_code == 2
  })
}

test "a position query that writes is refused, and writes nothing" with scenarios {
  with_tables(() => {
    execute("create sequence counter")
    execute("""
      create function advance() returns bigint language sql
      as 'update progress set made = made + 1 returning made'
      """)

    side = each("source", "warehouse")
    query = each(`nextval($$counter$$)`, "advance()")
    result = run_command("{compare} --{side}-position 'select {query}'")
    expect result.exit_code == 2 and result.stdout == ""
    expect result.stderr.contains("rowdiff: can't read the {side}'s table or position")
    expect test_db.rows("select is_called::text, made from counter, progress") == [["false", "1"]]
  })
}

// The SQL library makes each read read-only too, so the test above would pass without the session's
// own setting. Here each side is a view of its session, and is compared with what that should be.
test "each side's session is read-only, and gives a query one core" with scenarios {
  with_tables(() => {
    execute("create table wanted as select 1 as id, 'on' as read_only, '0' as helpers")
    execute("""
      create view session as select 1 as id,
        current_setting('default_transaction_read_only') as read_only,
        current_setting('max_parallel_workers_per_gather') as helpers
      """)

    tables = each(
      "session --source-version id --warehouse-table wanted",
      "wanted --warehouse-table session --warehouse-version id",
    )
    expect run_command("{tables} {at_rest}") == all_match
  })
}

fn plan_from(options: Str) -> Plan {
  words = "orders --source-position a --warehouse-position b {options}".words().list()
  plan_for(cli.parse<Options>("rowdiff", words), [])
}

test "each option reaches its own part of the plan" {
  options = "--source-queries 3 --warehouse-queries 5 --source-pause 7s --warehouse-pause 11s"
    + " --timeout 13s --pieces 17 --list-up-to 19 --max-wait 23s --max-rechecks 29"
    + " --max-failures 31 --max-wrong 37"
  expect plan_from(options) == Plan {
    columns: [],
    pace: Pace { timeout: 13s, source_pause: 7s, warehouse_pause: 11s },
    narrowing: Narrowing { pieces: 17, list_up_to: 19 },
    source_slots: 3,
    warehouse_slots: 5,
    max_wait: 23s,
    max_rechecks: 29,
    patience: Patience { max_failures: 31, max_wrong: 37 },
  }
}

test "with no options, the load is what the README says and the search doesn't stop early" {
  plan = plan_from("")
  expect plan.source_slots == 2 and plan.warehouse_slots == 4
  expect plan.pace == Pace { timeout: 30s, source_pause: 0s, warehouse_pause: 0s }
  expect plan.patience == Patience { max_failures: 20, max_wrong: none, max_waiting: 100_000 }
}

test "--max-wrong stops the search" with scenarios {
  with_tables(() => {
    execute("delete from copied")
    result = run_command("{compare} --max-wrong 1")
    expect result.exit_code == 1
    expect result.stdout.contains("it had found as many wrong rows as --max-wrong asks for")
    expect result.stdout.contains("the run stopped first")
  })
}

// The two addresses lead to different schemas, so neither side's query would work on the other.
test "each side is read at its own address, by its own version and position" with scenarios {
  with_tables(
    () => {
      execute("create schema live")
      execute("create view live.item as select id as sku, total, customer, placed from orders")
      execute("create view live.made as select made from progress")
      execute("create schema stored")
      execute("""
        create view stored.item as select id as sku, total, 0 as loaded from copied where id <> 7
        """)
      execute("create view stored.done as select copied from progress")

      expected = """
        Found 1 wrong row: 1 missing, 0 extra, 0 altered.
        Key ranges: 2 matching, 1 differing, 0 unexamined.

        Wrong rows:
          7  missing

        """
      command = "item --key sku --ignore customer --ignore placed"
        + " --source-version placed --source-position 'table made'"
        + " --warehouse-version loaded --warehouse-position 'table done'"
      expect run_command(command) == CommandResult { exit_code: 1, stdout: expected }
    },
    source: "&options=-c%20search_path%3Dlive",
    warehouse: "&options=-c%20search_path%3Dstored",
  )
}

// An address's own setting wins over the program's, and equal intervals would then look altered.
test "sides that write intervals differently are refused" with scenarios {
  with_tables(
    () => {
      execute("alter table orders add lasted interval default '1 day 2 hours'")
      execute("alter table copied add lasted interval default '1 day 2 hours'")
      expect run_command(compare) == CommandResult {
        exit_code: 2,
        stderr: "rowdiff: the source's IntervalStyle is postgres, but the warehouse's is iso_8601, so equal values would differ\n",
      }
    },
    warehouse: "&options=-c%20IntervalStyle%3Diso_8601",
  )
}

test "a side that quotes every name has its types recognized" with scenarios {
  with_tables(
    () => {
      execute("alter table orders add fee money default 1.5")
      execute("alter table copied add fee money default 1.5")
      expect run_command(compare) == all_match
    },
    warehouse: "&options=-c%20quote_all_identifiers%3Don",
  )
}

// Key 7 is missing from the copy, but the policy keeps it from our sight on both sides.
fn hide_a_wrong_row(table: Sql) {
  execute("delete from copied where id = 7")
  execute("create policy partly on {table} using (id <> 7)")
  execute("alter table {table} enable row level security, force row level security")
}

test "a table whose rows may be hidden by a policy is refused" with scenarios {
  with_tables(() => {
    side = each("source", "warehouse")
    hide_a_wrong_row(if side == "source" { "orders" } else { "copied" })
    expect run_command(compare) == CommandResult {
      exit_code: 2,
      stderr: "rowdiff: row-level security may hide some of the {side}'s rows, so use a role that bypasses it\n",
    }
  })
}

test "a view of such a table is unexamined" with scenarios {
  with_tables(() => {
    scenarios.allow_wrong_statements()
    hide_a_wrong_row("orders")
    execute("create view seen as table orders")
    result = run_command("seen --source-version id --warehouse-table copied {at_rest}")
    expect result.exit_code == 3
    expect result.stdout.contains("Key ranges: 0 matching, 0 differing,")
  })
}

test "an address can ask for just the rows that a policy shows" with scenarios {
  with_tables(
    () => {
      hide_a_wrong_row("orders")
      expect run_command(compare) == all_match
    },
    source: "&options=-c%20row_security%3Don",
  )
}

test "columns may have the names that the queries use" with scenarios {
  with_tables(() => {
    execute("""
      create table clash as select 1 as key, 2 as digest, 3 as version, 4 as count, 5 as low, 6 as high
      """)
    execute("create table clash_copy as table clash")
    execute("update clash_copy set digest = 9, high = 8")
    result = run_command("clash --key key --warehouse-table clash_copy {at_rest}")
    expect result.exit_code == 1
    expect result.stdout.ends_with("  1  altered  digest (off by +7), high (off by +2)\n")
  })
}

test "a match whose report can't be printed doesn't exit with 0" with scenarios {
  with_tables(() => {
    process = start_command(compare, has_piped_output: true)
    process.close_output()
    expect process.wait_for_exit(10s) == 2
    expect process.stderr().starts_with("rowdiff: the report is incomplete: ")
  })
}
