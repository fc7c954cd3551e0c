// The only module that writes statements, rated calls and closed periods, or changes an account
// or what its calls are rated by. Other modules get read-only rows.
//
// Each job has a file in ledger/, and this one has what they share. They're parts of one module so
// that `take_turn` and the rows that can be written stay private.
import error
import sql { Row }
import tasks
import time { YearMonth }
import server/db { Db, Tx }
import server/db_group
import server/jobs
import server/jobs_sql
import server/marks
import server/row
import server/slots
import server/tables
import ./batch { Outcome, Posting }
import ./destinations { Destinations }
import ./ids { Id }
import ./numbers { CalledNumber }
import ./rates
import ./saved_plans { SavedPlan }
import ./statement { Entry, Record, StatementKey, Tariff }
import ./tariffs { Tariffs }

part ledger/closing, ledger/names, ledger/outdated, ledger/posting, ledger/rerating, ledger/terms

// ## Taking turns
// Every write begins with this, so writes take turns across all copies of the server, and what one
// has read is still true when it commits. Batches share accounts, so as serializable transactions
// they would keep conflicting and starting again. Each writer claims that it reads nothing sooner.
fn take_turn(edit tx: Tx) { tx.must_change("update ledger_turn set turns = turns + 1") }

// The transaction for any of this module's writes. Many may be waiting for the lock, so a server's
// writes line up here, and only the first of them has a connection.
pub fn transaction<R>(write: marks.Change<Tx, R>) -> R {
  slots.run_when_free("ledger", () => 1, 2m, () => db.transaction(write))
    else fail error.unavailable("the ledger was busy for too long")
}

// ## Statements and their calls
pub type Statements {}
Statements is tables.Shared { name = "statement" }

pub type Calls {}
Calls is tables.Shared { name = "rated_call" }

pub fn statements() -> sql.Rows<Statements> { Statements.rows().read_only() }
pub fn calls() -> sql.Rows<Calls> { Calls.rows().read_only() }

// Reads a page of one statement's calls, in order of their starts, and no others. The condition and
// the order are those of the index `rated_call_in_order`.
pub fn page_of_calls<R: Row + Owned>(
  edit tx: Tx,
  key: StatementKey,
  wanted: db.PageRequest,
) -> db.Page<R> {
  name = "{key.period}/{key.account_id}"
  rows = calls().where("period || '/' || account_id = {name}")

  // If Postgres took the statement for a small one, as it does any that it hasn't analyzed, it
  // would read and sort all of its calls for each page.
  _ = tx.one<Text>("select set_config('enable_sort', 'off', true)")
  page = tx.page<R>(rows, "started_at, id", wanted)
  _ = tx.one<Text>("select set_config('enable_sort', 'on', true)")
  page
}

// Says where an entry is stored. Its call shares the lock of its statement.
fn declare(edit entry: Entry, edit groups: db_group.Groups, key: StatementKey, call_id: Id) {
  groups.add(
    db_group.key(["{key.period}", key.account_id]),
    edit entry.totals,
    (totals, stored) => stored.row("statement (period, account_id)", edit totals),
    totals => totals?.is_consistent() else true,
  )

  groups.add(
    db_group.key(["{key.period}", key.account_id, call_id]),
    edit entry.call,
    (call, stored) => {
      stored.row("rated_call (period, account_id, id)", edit call)
      stored.lock_by(["period", "account_id"])
    },
    call => call?.is_consistent() else true,
  )
}
