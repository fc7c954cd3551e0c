// Finance downloads a closed period as a sheet, with a row for each account that made calls in it.
// Programs get the same rows as plain CSV.
import csv
import error
import sql { Row }
import time { YearMonth }
import server/db { Tx }
import server/http { SignedIn }
import server/sheets
import server/verbs { Verbs }
import ./ledger
import ./money
import ./statement { Totals }

pub fn add_routes(edit router: http.Router<Text>) {
  router.with(http.Options { cpu: 5s }, group => {
    group.query("GET /periods/:period/sheet.csv", download_sheet)
    group.query("GET /periods/:period/plain.csv", download_plain)
  })
}

data Line is Row { account_id: Text, name: Text, totals: Totals }

fn download_sheet(_: SignedIn<Text>, edit tx: Tx, period: YearMonth) -> http.Response {
  // A spreadsheet would otherwise drop the zeros from an id such as 007, take MAR12 for a date, or
  // run a name as a formula.
  download(edit tx, period, "period-{period}.csv", csv.Writer.for_people(',', [:codes, :words]))
}

fn download_plain(_: SignedIn<Text>, edit tx: Tx, period: YearMonth) -> http.Response {
  download(edit tx, period, "period-{period}-plain.csv", csv.Writer.for_programs(','))
}

fn download(
  edit tx: Tx,
  period: YearMonth,
  file_name: Str,
  take sheet: csv.Writer,
) -> http.Response {
  if not ledger.is_closed(edit tx, period) {
    fail error.conflict("the period isn't closed yet", code: "period_open")
  }

  lines = tx.all<Line>("""
    select statement.*, account.name
    from {ledger.statements()} join account on account.id = statement.account_id
    where period = {period} order by account_id
    """)

  sheet.write_row([
    "account_id", "name", "calls", "billed_seconds", "total", "rounding", "amount_due",
  ])
  for line in lines { sheet.write_row(line.cells()) }
  sheets.download(file_name, sheet)
}

fn Line.cells(self) -> List<Text> {
  [
    @account_id,
    @name,
    "{@totals.calls}",
    "{@totals.billed_seconds}",
    "{money.approximate(@totals.total_ticks)}",
    @totals.rounding.name,
    "{@totals.amount_due}",
  ]
}
