// Shows statements and their rated calls. Each amount is sent exactly, in ticks, and as the nearest
// decimal. Ticks are in quotes, since many JSON readers round large numbers.
import error
import format { Flat }
import json { Json, QuotedInt }
import sql { Row }
import time { YearMonth }
import server/db { Page, Tx }
import server/http { SignedIn }
import server/verbs { Verbs }
import ./ids { Id }
import ./ledger
import ./money { Cents, Micros, Rounding }
import ./numbers { CalledNumber }
import ./paging { Paging }
import ./spending
import ./statement { RatedCall, StatementKey, Totals }
import ./windows { Piece }

pub fn add_routes(edit router: http.Router<Text>) {
  router.read("GET /periods/:period/statements", list_statements)
  router.query("GET /periods/:period/statements/:account_id", show_statement)
  router.query("GET /periods/:period/statements/:account_id/calls", list_calls)
  router.read("GET /calls/:id", show_call)
}

// ## Statements
data StatementRow is Row { period: YearMonth, account_id: Id, totals: Totals }

data StatementView is Json {
  period: YearMonth,
  account_id: Id,
  calls: Int,
  billed_seconds: Int,
  total: Micros,
  total_ticks: QuotedInt,
  rounding: Rounding,
  amount_due: Cents,
}

fn StatementRow.view(self) -> StatementView {
  StatementView {
    period: @period,
    account_id: @account_id,
    calls: @totals.calls,
    billed_seconds: @totals.billed_seconds,
    total: money.approximate(@totals.total_ticks),
    total_ticks: QuotedInt(@totals.total_ticks),
    rounding: @totals.rounding,
    amount_due: @totals.amount_due,
  }
}

fn list_statements(_: SignedIn<Text>, period: YearMonth, paging: Paging) -> Page<StatementView> {
  rows = ledger.statements().where("period = {period}")
  page = db.page<StatementRow>(rows, "account_id", paging.page())
  Page { items: page.items.map(row => row.view()), next: page.next }
}

data SpentView {
  destination: Id?,
  calls: Int,
  billed_seconds: Int,
  total: Micros,
  total_ticks: QuotedInt,
}

SpentView is Json { writes_null = true }

data ItemizedView is Json { statement: Flat<StatementView>, destinations: List<SpentView> }

fn show_statement(
  _: SignedIn<Text>,
  edit tx: Tx,
  period: YearMonth,
  account_id: Id,
) -> ItemizedView {
  found = error.found(tx.one<StatementRow>("""
    select * from {ledger.statements()} where period = {period} and account_id = {account_id}
    """))
  spends = spending.by_destination(edit tx, period, account_id, account_id)
  destinations = spends.map(spent => SpentView {
    destination: spent.destination,
    calls: spent.calls,
    billed_seconds: spent.billed_seconds,
    total: money.approximate(spent.total_ticks),
    total_ticks: QuotedInt(spent.total_ticks),
  })

  ItemizedView { statement: Flat(found.view()), destinations }
}

// ## Calls
data CallRow is Row { id: Id, period: YearMonth, account_id: Id, call: RatedCall }

data CallView {
  id: Id,
  period: YearMonth,
  account_id: Id,
  called_number: CalledNumber?,
  destination: Id?,
  started_at: Moment,
  duration_seconds: Int,
  billed_seconds: Int,
  pieces: List<Piece>,
  peak_price: Micros,
  off_peak_price: Micros,
  connection_fee: Micros,
  charge: Micros,
  charge_ticks: QuotedInt,
}

CallView is Json { writes_null = true }

fn CallRow.view(self) -> CallView {
  CallView {
    id: @id,
    period: @period,
    account_id: @account_id,
    called_number: @call.called_number,
    destination: @call.destination,
    started_at: @call.started_at,
    duration_seconds: @call.duration_seconds,
    billed_seconds: @call.billed_seconds,
    pieces: @call.pieces.value,
    peak_price: @call.peak_price,
    off_peak_price: @call.off_peak_price,
    connection_fee: @call.connection_fee,
    charge: money.approximate(@call.charge_ticks),
    charge_ticks: QuotedInt(@call.charge_ticks),
  }
}

fn list_calls(
  _: SignedIn<Text>,
  edit tx: Tx,
  period: YearMonth,
  account_id: Id,
  paging: Paging,
) -> Page<CallView> {
  key = StatementKey { period, account_id }
  page = ledger.page_of_calls<CallRow>(edit tx, key, paging.page())
  Page { items: page.items.map(row => row.view()), next: page.next }
}

fn show_call(_: SignedIn<Text>, id: Id) -> CallView {
  error.found(db.find<CallRow>(ledger.calls(), id)).view()
}
