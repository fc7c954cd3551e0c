// A billing period is a calendar month. Every month is open until staff close it.
import json { Json }
import sql { Row }
import time { YearMonth }
import server/db { Page, Tx }
import server/http { Accepted, SignedIn, Staff }
import server/row
import server/verbs { Verbs }
import ./ids { Id }
import ./ledger
import ./money { Cents }

pub fn add_routes(edit router: http.Router<Text>) {
  router.query("GET /periods/:period", show_period)

  // These may have to wait for the ledger.
  router.with(http.Options { cpu: 5s, time_limit: 2m }, group => {
    group.write("POST /periods/:period/rerate", rerate)
    group.write("POST /periods/:period/close", close)
    group.write("POST /periods/:period/reopen", reopen)
  })
}

type Status = open | rerating | closed
data Sums is Row { statements: Int, calls: Int, amount_due: Cents }

data PeriodView is Json {
  period: YearMonth,
  status: Status,
  statements: Int,
  awaiting_rerating: Int,
  failing: List<Id>,
  outdated: Int,
  calls: Int,
  amount_due: Cents,
}

fn view(edit tx: Tx, period: YearMonth) -> PeriodView {
  sums = row.required(tx.one<Sums>("""
    select count(*) as statements, coalesce(sum(calls), 0)::bigint as calls,
      coalesce(sum(amount_due), 0) as amount_due
    from {ledger.statements()} where period = {period}
    """))
  awaiting_rerating = ledger.awaiting_rerating(edit tx, period)
  PeriodView {
    period,
    status: if ledger.is_closed(edit tx, period) {
      :closed
    } else if awaiting_rerating > 0 {
      :rerating
    } else {
      :open
    },
    statements: sums.statements,
    awaiting_rerating,
    failing: ledger.failing(edit tx, period),
    outdated: ledger.outdated(edit tx, period),
    calls: sums.calls,
    amount_due: sums.amount_due,
  }
}

fn show_period(_: SignedIn<Text>, edit tx: Tx, period: YearMonth) -> PeriodView {
  view(edit tx, period)
}

fn rerate(_: Staff<Text>, period: YearMonth) -> Accepted<PeriodView> {
  ledger.transaction(tx => {
    ledger.start_rerating(edit tx, period)
    Accepted(view(edit tx, period))
  })
}

// A Bool in a query would also take 1 and the like.
type TrueOrFalse = Text where it is "true" | "false", "must be true or false"
data Closing is http.Query { as_rated: TrueOrFalse = "false" }

fn close(_: Staff<Text>, period: YearMonth, closing: Closing) -> PeriodView {
  claim before ledger.close(_, closed, as_rated) {
    closed == period and as_rated == (closing.as_rated == "true")
  }

  ledger.transaction(tx => {
    ledger.close(edit tx, period, as_rated: closing.as_rated == "true")
    view(edit tx, period)
  })
}

fn reopen(_: Staff<Text>, period: YearMonth) -> PeriodView {
  ledger.transaction(tx => {
    ledger.reopen(edit tx, period)
    view(edit tx, period)
  })
}
