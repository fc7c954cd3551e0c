// Which statements were rated by terms that have changed since.
part of ledger

// The plan that each statement is rated by, and the revision that it had then. A correction starts
// a new revision, and so outdates years of statements without writing to any.
pub type RatedBy {}
RatedBy is tables.Shared { name = "rated_by" }

// Every other statement is outdated, including one that has no row here.
fn up_to_date() -> sql.Rows<RatedBy> {
  RatedBy.rows().read_only().where("(plan_id, revision) in (select id, plan.revision from plan)")
}

// Records that all of these statements' calls are rated by the terms that they have now.
fn mark_up_to_date(edit tx: Tx, keys: [StatementKey], known: Tariffs) {
  if keys.is_empty() { return }
  periods = keys.map(key => key.period)
  account_ids = keys.map(key => copy key.account_id)
  plan_ids = keys.map(key => known.tariff(key.account_id, key.period).plan_id)
  tx.execute("""
    insert into {RatedBy.rows()} (period, account_id, plan_id, revision)
    select period, account_id, plan_id, revision
    from unnest({periods}::text[], {account_ids}::text[], {plan_ids}::text[])
      as marked (period, account_id, plan_id)
    join plan on plan.id = marked.plan_id
    on conflict (period, account_id)
      do update set plan_id = excluded.plan_id, revision = excluded.revision
    """)
}

fn count_outdated(edit tx: Tx, period: YearMonth) -> Int {
  row.required(tx.one<Int>("""
    select (select count(*) from {statements()} where period = {period})
      - (select count(*) from {up_to_date()} where period = {period})
    """))
}

// How many of a period's statements are outdated, or were when it closed.
pub fn outdated(edit tx: Tx, period: YearMonth) -> Int {
  tx.one<Int>("select outdated from {ClosedPeriods.rows()} where period = {period}")
    else count_outdated(edit tx, period)
}
