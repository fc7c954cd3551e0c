// Closing a period, and reopening it.
part of ledger

pub type ClosedPeriods {}
ClosedPeriods is tables.Shared { name = "closed_period" }

pub fn is_closed(edit tx: Tx, period: YearMonth) -> Bool { closed_periods(edit tx).has(period) }

fn closed_periods(edit tx: Tx) -> Set<YearMonth> {
  Set.of(tx.all<YearMonth>("select period from {ClosedPeriods.rows()}"))
}

// With `as_rated`, outdated statements keep the charges that they have.
pub fn close(edit tx: Tx, period: YearMonth, as_rated: Bool) {
  claim before Tx.execute { is_being_rerated(_, period) returned false }
  claim before Tx.execute { as_rated or count_outdated(_, period) returned 0 }
  claim before Db.tx_read { take_turn returned _ }

  take_turn(edit tx)
  if is_being_rerated(edit tx, period) {
    fail error.conflict("the period is still being re-rated", code: "period_rerating")
  }

  if is_closed(edit tx, period) { return }
  count = count_outdated(edit tx, period)
  if count != 0 and not as_rated {
    fail error.conflict(
      "the period has outdated statements, so re-rate it or close it with as_rated=true",
      code: "period_outdated",
    )
  }

  tx.execute("insert into {ClosedPeriods.rows()} (period, outdated) values ({period}, {count})")
}

pub fn reopen(edit tx: Tx, period: YearMonth) {
  claim before Tx.execute { take_turn returned _ }

  take_turn(edit tx)
  tx.execute("delete from {ClosedPeriods.rows()} where period = {period}")
}
