// What accounts spent on each destination. It's added up from their rated calls whenever it's asked
// for, so in one snapshot it can't disagree with their statements.
import sql { Row }
import time { YearMonth }
import server/db { Tx }
import ./ids { Id }
import ./ledger
import ./money { Ticks }

pub data Spent {
  account_id: Id,
  destination: Id?,
  calls: Int,
  billed_seconds: Int,
  total_ticks: Ticks,
}

pub Spent is Row

// For the accounts from `first` to `last`. They're a range, since in a month that Postgres hasn't
// analyzed, it would look for a list of ids among all of the month's calls.
pub fn by_destination(edit tx: Tx, period: YearMonth, first: Id, last: Id) -> List<Spent> {
  tx.all<Spent>("""
    select account_id, destination, count(*) as calls, sum(billed_seconds)::bigint as billed_seconds,
      sum(charge_ticks)::bigint as total_ticks
    from {ledger.calls()} where period = {period} and account_id between {first} and {last}
    group by account_id, destination order by account_id, destination collate "C" nulls first
    """)
}
