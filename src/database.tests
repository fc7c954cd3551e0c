import error
import keys
import sql
import server/scenarios
import server/test_db
import ./money { Rounding }
import ./scene {
  call_to, close_month, noon, post_account, post_calls, record, reopen_month, set_up, test_keys,
  totals, with_server,
}

with scenarios, Keys, keys.KeyChecks = test_keys()

// The one column of a query's rows, sorted.
fn listed(query: Sql) -> List<Text> {
  test_db.rows(query).map(row => copy (row[0] else "null")).sorted()
}

test "database.stet lists the tables, indexes and rules that the migrations leave" {
  with_server(() => {
    expect tables.sorted() == listed("""
      select table_name || ': ' || string_agg(column_name, ' ' order by ordinal_position)
      from information_schema.columns
      where table_schema = current_schema() and table_name !~ '^st_' group by table_name
      """)
    expect indexes.sorted() == listed("""
      select indexname from pg_indexes
      where schemaname = current_schema() and tablename !~ '^st_' and indexdef !~ 'UNIQUE'
      """)

    // db_rules gives each rule several triggers, with names such as st_rule_NAME_1.
    expect rules.sorted() == listed("""
      select distinct regexp_replace(tgname, '^st_rule_|_[0-9]+$', '', 'g') from pg_trigger
      where tgdeferrable and not tgisinternal
      """)
  })
}

// ## The rules
// These tests write to the tables directly, as a mistaken route or another program would.

// Sends these statements as one transaction, and returns the rule that stops its commit, if any.
fn broken_rule(statements: [sql.Statement]) -> Text? {
  with db.Pool = db.new_pool(), db.Db = test_db.of_scene() {
    db.transaction(
      tx => for statement in statements { tx.execute(statement) }
    ) catch error.Error(e) {
      return "{e}".trim_prefix("it broke the rule ")
    }
  }

  none
}

test "the database refuses totals that aren't the sums over their calls" {
  with_server(() => {
    _ = post_calls(set_up(), [record("a", "acme", noon, 60)])
    sums: Text? = "totals_are_sums_of_calls"
    expect broken_rule(["update statement set total_ticks = total_ticks + 1"]) == sums
    expect broken_rule(["update statement set billed_seconds = billed_seconds + 1"]) == sums
    expect broken_rule(["update statement set calls = calls + 1"]) == sums
    expect broken_rule(["update rated_call set charge_ticks = 0"]) == sums
    expect broken_rule(["update rated_call set billed_seconds = 0"]) == sums
    expect broken_rule(["delete from rated_call"]) == "call_is_never_deleted"
    expect broken_rule(["update rated_call set charge_ticks = charge_ticks"]) is none
    expect totals() == ["2027-01 acme 1 0.06"]
  })
}

type Customer = acme | berlin
type Figure = calls | seconds | ticks

// Adds one to a figure, of a statement or else of its calls.
data Nudge { customer: Customer, figure: Figure, is_of_statement: Bool }

fn Nudge.statement(self) -> sql.Statement {
  id = @customer.name
  match (@figure, @is_of_statement) {
    (:calls, true) => "update statement set calls = calls + 1 where account_id = {id}"
    (:seconds, true) =>
      "update statement set billed_seconds = billed_seconds + 1 where account_id = {id}"
    (:ticks, true) => "update statement set total_ticks = total_ticks + 1 where account_id = {id}"
    (:calls, false) => """
      insert into rated_call select count(*), '2027-01', {id}, now(), 0, 0, '[]', 0, 0, 0
      from rated_call
      """
    (:seconds, false) => "update rated_call set billed_seconds = billed_seconds + 1 where id = {id}"
    (:ticks, false) => "update rated_call set charge_ticks = charge_ticks + 1 where id = {id}"
  }
}

test "a change to a total is only balanced by the same change to its own calls" {
  with_server(() => {
    _ = post_calls(set_up(), Customer.all.map(one => record(one.name, one.name, noon, 60)))
    nudges = Customer.all.flat_map(customer => Figure.all.flat_map(figure => {
      [true, false].map(is_of_statement => Nudge { customer, figure, is_of_statement })
    }))

    for first in nudges {
      for second in nudges {
        is_balanced = second == Nudge { ..first, is_of_statement: not first.is_of_statement }
        expect broken_rule([first.statement(), second.statement()])
          == if is_balanced { none } else { "totals_are_sums_of_calls" }
      }
    }

    expect totals() == ["2027-01 acme 3 0.06", "2027-01 berlin 3 0.06"]
    expect test_db.rows("select 1 from imbalance").is_empty()
  })
}

// A cent has 600,000 ticks.
const edge_totals = [
  0,
  1,
  299_999,
  300_000,
  300_001,
  599_999,
  600_000,
  899_999,
  900_000,
  Int.max_value(),
]

test "the database takes the amount due that each rounding rule gives, and no other" {
  with_server(() => {
    _ = post_calls(set_up(), [record("a", "acme", noon, 60)])
    for rounding in Rounding.all {
      for ticks in edge_totals {
        due = money.to_cents(ticks, rounding)
        for amount in [due - 0.01, due, due + 0.01] {
          broken = broken_rule([
            "update rated_call set charge_ticks = {ticks}",
            "update statement set total_ticks = {ticks}, rounding = {rounding}, amount_due = {amount}",
          ])
          expect broken == if amount == due { none } else { "amount_due_is_total_rounded" }
        }
      }
    }
  })
}

test "the database keeps each rated call's record" {
  with_server(() => {
    _ = post_calls(set_up(), [record("a", "acme", noon, 60)])
    expect broken_rule(["delete from rated_call", "delete from statement"])
      == "call_is_never_deleted"

    kept: Text? = "call_keeps_its_record"
    expect broken_rule(["update rated_call set id = 'b'"]) == kept
    expect broken_rule(["update rated_call set started_at = started_at + interval '1 hour'"])
      == kept
    expect broken_rule(["update rated_call set duration_seconds = 59"]) == kept
    expect broken_rule([
      "insert into statement values ('2027-02', 'acme', 1, 60, 3600000, 'up', 0.06)",
      "update rated_call set period = '2027-02'",
      "delete from statement where period = '2027-01'",
    ]) == kept
    expect broken_rule([
      "insert into statement values ('2027-01', 'berlin', 1, 60, 3600000, 'up', 0.06)",
      "update rated_call set account_id = 'berlin'",
      "delete from statement where account_id = 'acme'",
    ]) == kept
  })
}

test "the database keeps each call's number, or its lack of one" {
  with_server(() => {
    _ = post_calls(set_up(), [call_to("a", "112"), call_to("b", none)])
    changes: List<(Text, Text?)> = [("a", "999"), ("a", none), ("b", "112")]
    for (id, number) in changes {
      expect broken_rule(["update rated_call set called_number = {number} where id = {id}"])
        == "call_keeps_its_number"
    }
  })
}

// Each of these keeps every total right, so it's only refused if January is closed.
table Write          | rule: Str {
  add_call           | "call_added_while_open"
  change_call        | "call_changed_while_open"
  add_statement      | "statement_added_while_open"
  change_statement   | "statement_changed_while_open"
  move_statement_in  | "statement_changed_while_open"
  move_statement_out | "statement_changed_while_open"
  delete_statement   | "statement_deleted_while_open"
}

fn Write.broken_rule(self) -> Text? {
  broken_rule(match self {
    :add_call => [
      "insert into rated_call values ('b', '2027-01', 'acme', now(), 0, 0, '[]', 0, 0, 0)",
      "update statement set calls = 2 where account_id = 'acme'",
    ]
    :change_call => ["update rated_call set peak_price = 1"]
    :add_statement => ["insert into statement values ('2027-01', 'new', 0, 0, 0, 'up', 0)"]
    :change_statement => ["update statement set rounding = 'down' where account_id = 'acme'"]
    :move_statement_in => ["update statement set period = '2027-01' where account_id = 'new'"]
    :move_statement_out => ["update statement set period = '2027-02' where account_id = 'berlin'"]
    :delete_statement => ["delete from statement where account_id = 'berlin'"]
  })
}

test "the database refuses each write to a period for as long as it's closed" {
  with_server(() => {
    (ann, write) = (set_up(), each(Write.all))
    _ = post_account(ann, "new", "night")
    _ = post_calls(ann, [record("a", "acme", noon, 60)])
    expect broken_rule([
      "insert into statement values ('2027-01', 'berlin', 0, 0, 0, 'up', 0)",
      "insert into statement values ('2027-02', 'new', 0, 0, 0, 'up', 0)",
    ]) is none

    // The statements that were added by hand count as outdated.
    for period in ["2026-12", "2027-01"] { close_month(ann, period, as_rated: true) }

    expect write.broken_rule() == write.rule
    reopen_month(ann, "2027-01")
    expect write.broken_rule() is none
  })
}
