// Changing what calls are rated by: a plan's terms, an account's plan or its time zone.
part of ledger

// Calls that are already rated keep their charges until their period is re-rated. `given` is the
// request's destinations, or none if it left them out.
pub fn correct_plan(edit tx: Tx, plan: SavedPlan, given: Destinations?) {
  claim before Db.tx_read { take_turn returned _ }

  take_turn(edit tx)
  earlier = saved_plans.load(edit tx, plan.id)

  // A script that doesn't know about destinations mustn't wipe them.
  if not earlier.destinations.value.is_empty() {
    _ = error.check_field("destinations", given, "is needed, since the plan has some")
  }

  saved_plans.correct(edit tx, earlier, plan)
  account_ids = tx.all<Id>("""
    select id from account where plan_id = {plan.id}
    union select account_id from plan_change where plan_id = {plan.id}
    """)
  restart_reratings(edit tx, account_ids)
}

pub fn change_plan(edit tx: Tx, account_id: Id, first_period: YearMonth, plan_id: Id) {
  claim before Db.tx_read { take_turn returned _ }

  take_turn(edit tx)
  earlier = tariffs.load(edit tx, [account_id])
  tx.execute("""
    insert into plan_change (account_id, first_period, plan_id)
    values ({account_id}, {first_period}, {plan_id})
    on conflict (account_id, first_period) do update set plan_id = excluded.plan_id
    """)
  later = tariffs.load(edit tx, [account_id])

  // Every month that the move affects had the same plan as its first, so one comparison does.
  replaced = saved_plans.load(edit tx, earlier.tariff(account_id, first_period).plan_id)
  has_same_terms = saved_plans.load(edit tx, plan_id).has_same_terms(replaced)

  // A statement whose terms are the same stays up to date, under the plan that it now has.
  unchanged = tx.all<StatementKey>("""
    select period, account_id from {up_to_date()} where account_id = {account_id}
    """)
    .filter(
      key => has_same_terms
        or earlier.tariff(account_id, key.period).plan_id
          == later.tariff(account_id, key.period).plan_id
    )
  tx.execute("delete from {RatedBy.rows()} where account_id = {account_id}")
  mark_up_to_date(edit tx, unchanged, later)
  restart_reratings(edit tx, [account_id])
}

// Calls that are already rated stay in their periods, and keep their charges until those are
// re-rated. The zone applies to every period, so all of the account's statements are outdated.
pub fn correct_zone(edit tx: Tx, account_id: Id, time_zone: Str) {
  claim before Db.tx_read { take_turn returned _ }

  take_turn(edit tx)
  earlier = error.found(tx.one<Text>("select time_zone from account where id = {account_id}"))
  if time_zone == earlier { return }

  tx.execute("update account set time_zone = {time_zone} where id = {account_id}")
  tx.execute("delete from {RatedBy.rows()} where account_id = {account_id}")
  restart_reratings(edit tx, [account_id])
}
