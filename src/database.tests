// These tests write to the tables directly, as a mistaken route or another program would.
import error
import keys
import sql
import server/scenarios
import server/test_db
import ./money { Rounding }
import ./scene { post_calls, record, set_up, test_keys, totals, with_server }

with scenarios, Keys, keys.KeyChecks = test_keys()

const noon: Str = "2027-01-10T12:00:00Z"

// Sends these statements as one transaction, and returns the rule that stops its commit, if any.
fn broken_rule(statements: [sql.Statement]) -> Text? {
  with db.Pool = db.new_pool(), db.Db = test_db.of_scene() {
    db.transaction(
      tx => for statement in statements { tx.execute(statement) }
    ) catch error.Error(e) {
      return "{e}".trim_prefix("it broke the rule ")
    }
  }

  none
}

test "the database refuses totals that aren't the sums over their calls" {
  with_server(() => {
    _ = post_calls(set_up(), [record("a", "acme", noon, 60)])
    sums: Text? = "totals_are_sums_of_calls"
    expect broken_rule(["update statement set total_ticks = total_ticks + 1"]) == sums
    expect broken_rule(["update statement set billed_seconds = billed_seconds + 1"]) == sums
    expect broken_rule(["update statement set calls = calls + 1"]) == sums
    expect broken_rule(["update rated_call set charge_ticks = 0"]) == sums
    expect broken_rule(["update rated_call set billed_seconds = 0"]) == sums
    expect broken_rule(["delete from rated_call"]) == sums
    expect broken_rule(["update rated_call set charge_ticks = charge_ticks"]) is none
    expect totals() == ["2027-01 acme 1 0.06"]
  })
}

// A cent has 600,000 ticks.
const edge_totals = [
  0,
  1,
  299_999,
  300_000,
  300_001,
  599_999,
  600_000,
  899_999,
  900_000,
  Int.max_value(),
]

test "the database takes the amount due that each rounding rule gives, and no other" {
  with_server(() => {
    _ = post_calls(set_up(), [record("a", "acme", noon, 60)])
    for rounding in Rounding.all {
      for ticks in edge_totals {
        due = money.to_cents(ticks, rounding)
        for amount in [due - 0.01, due, due + 0.01] {
          broken = broken_rule([
            "update rated_call set charge_ticks = {ticks}",
            "update statement set total_ticks = {ticks}, rounding = {rounding}, amount_due = {amount}",
          ])
          expect broken == if amount == due { none } else { "amount_due_is_total_rounded" }
        }
      }
    }
  })
}
