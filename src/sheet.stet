// Finance downloads a closed period as a sheet, with a row for each account that made calls in it.
// Programs get the same rows as plain CSV, and what each account spent on each destination.
import csv
import error
import sql { Row }
import time { YearMonth }
import server/db { Tx }
import server/http { SignedIn }
import server/sheets
import server/verbs { Verbs }
import ./ids { Id }
import ./ledger
import ./money
import ./spending { Spent }
import ./statement { Totals }

pub fn add_routes(edit router: http.Router<Text>) {
  router.with(http.Options { cpu: 5s }, group => {
    group.query("GET /periods/:period/sheet.csv", download_sheet)
    group.query("GET /periods/:period/plain.csv", download_plain)
  })

  // This adds up all of a month's calls, and can have 501 rows for each account.
  router.with(http.Options { cpu: 60s, time_limit: 2m, memory: 1 << 30 }, group => {
    group.query("GET /periods/:period/destinations.csv", download_destinations)
  })
}

data Line is Row { account_id: Text, name: Text, totals: Totals }

fn download_sheet(_: SignedIn<Text>, edit tx: Tx, period: YearMonth) -> http.Response {
  // A spreadsheet would otherwise drop the zeros from an id such as 007, take MAR12 for a date, or
  // run a name as a formula.
  download(edit tx, period, "period-{period}.csv", csv.Writer.for_people(',', [:codes, :words]))
}

fn download_plain(_: SignedIn<Text>, edit tx: Tx, period: YearMonth) -> http.Response {
  download(edit tx, period, "period-{period}-plain.csv", csv.Writer.for_programs(','))
}

fn check_closed(edit tx: Tx, period: YearMonth) {
  if not ledger.is_closed(edit tx, period) {
    fail error.conflict("the period isn't closed yet", code: "period_open")
  }
}

fn download(
  edit tx: Tx,
  period: YearMonth,
  file_name: Str,
  take sheet: csv.Writer,
) -> http.Response {
  check_closed(edit tx, period)
  lines = tx.all<Line>("""
    select statement.*, coalesce(closed_name.name, account.name) as name
    from {ledger.statements()} join account on account.id = statement.account_id
      left join {ledger.closed_names()} using (period, account_id)
    where period = {period} order by account_id
    """)

  sheet.write_row([
    "account_id", "name", "calls", "billed_seconds", "total", "rounding", "amount_due",
  ])
  for line in lines { sheet.write_row(line.cells()) }
  sheets.download(file_name, sheet)
}

fn Line.cells(self) -> List<Text> {
  [
    @account_id,
    @name,
    "{@totals.calls}",
    "{@totals.billed_seconds}",
    "{money.approximate(@totals.total_ticks)}",
    @totals.rounding.name,
    "{@totals.amount_due}",
  ]
}

fn download_destinations(_: SignedIn<Text>, edit tx: Tx, period: YearMonth) -> http.Response {
  check_closed(edit tx, period)
  account_ids = tx.all<Id>("""
    select account_id from {ledger.statements()} where period = {period} order by account_id
    """)

  var sheet = csv.Writer.for_programs(',')
  sheet.write_row(["account_id", "destination", "calls", "billed_seconds", "total", "total_ticks"])

  // A row takes more memory than its text, so only some accounts' are read at a time.
  for some_ids in account_ids.chunks(100) {
    (first, last) = (some_ids[0], some_ids[some_ids.size - 1])
    for spent in spending.by_destination(edit tx, period, first, last) {
      sheet.write_row(cells_of(spent))
    }
  }

  sheets.download("period-{period}-destinations.csv", sheet)
}

fn cells_of(spent: Spent) -> List<Text> {
  [
    spent.account_id,
    spent.destination else "",
    "{spent.calls}",
    "{spent.billed_seconds}",
    "{money.approximate(spent.total_ticks)}",
    "{spent.total_ticks}",
  ]
}
