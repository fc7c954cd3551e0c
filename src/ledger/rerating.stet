// Re-rating a period. That's done in the background, since it may have millions of calls. There's a
// job for each statement, which does a page of calls at each try, so other writes and jobs get
// turns in between.
part of ledger

// The statements that await re-rating. Each one's calls before `next_page` are at the newest terms.
pub type Awaiting {}
Awaiting is tables.Shared { name = "awaiting" }

data Progress is Row { next_page: Text? }

fn awaiting(key: StatementKey) -> sql.Writable<Awaiting, sql.Everyone> {
  Awaiting.rows().where("period = {key.period} and account_id = {key.account_id}")
}

// Each of those statements has a job, which goes on until its row has gone. Its owner is the
// period.
pub data Reratings {}

pub Reratings is jobs_sql.Queue<Text> {
  name = "reratings"
  Value = StatementKey
}

// ## How far it has got
pub fn awaiting_rerating(edit tx: Tx, period: YearMonth) -> Int {
  row.required(tx.one<Int>("select count(*) from {Awaiting.rows()} where period = {period}"))
}

// The first 100 accounts whose re-rating has failed. A job keeps its last error until it's done.
pub fn failing(edit tx: Tx, period: YearMonth) -> List<Id> {
  tx.all<Id>("""
    select account_id from {Awaiting.rows()}
    where period = {period} and account_id = any(array(
      select value::jsonb ->> 'account_id' from st_jobs
      where queue = {Reratings.name} and owner = {period} and last_error is not null))
    order by account_id limit 100
    """)
}

fn is_being_rerated(edit tx: Tx, period: YearMonth) -> Bool {
  awaiting_rerating(edit tx, period) > 0
}

// ## Starting it
pub fn start_rerating(edit tx: Tx, period: YearMonth) {
  claim before Db.tx_read { take_turn returned _ }

  take_turn(edit tx)
  if is_closed(edit tx, period) {
    fail error.conflict("the period is closed, so reopen it first", code: "period_closed")
  }

  queue_for_rerating(edit tx, statements().where("period = {period}"))
}

// A re-rating that's under way may have done these accounts by the terms that have just changed. It
// has to do them again, or it would end with some at the old prices and some at the new.
fn restart_reratings(edit tx: Tx, account_ids: [Id]) {
  queue_for_rerating(edit tx, statements().where("""
    account_id = any({account_ids})
      and period = any(array(select distinct period from {Awaiting.rows()}))
    """))
}

fn queue_for_rerating(edit tx: Tx, rows: sql.Rows<Statements>) {
  added = tx.execute_all<StatementKey>("""
    insert into {Awaiting.rows()} (period, account_id) select period, account_id from {rows}
    on conflict (period, account_id) do nothing returning period, account_id
    """)
  for key in added { Reratings {}.add(edit tx, "{key.period}", key) }

  // The others have jobs already, and go back to their first call. A plain update would need a
  // join, which Postgres may plan for one row of each table, when it hasn't analyzed them.
  tx.execute("""
    insert into {Awaiting.rows()} (period, account_id) select period, account_id from {rows}
    on conflict (period, account_id) do update set next_page = null
      where awaiting.next_page is not null
    """)
}

// ## Doing it
// This only ends a try that has hung, so it's far more than the seconds that a page takes. The
// library's own limits are too tight: a try may wait two minutes for its turn here, and longer for
// another copy of the server, and one that's stopped puts its account in `failing`.
const hung_try_limit = 30m

// A job that keeps failing isn't given up, so its period can't be closed with the old charges.
pub fn run_reratings() {
  options = jobs.Options {
    waits: [1s, 10s, 1m],
    give_up: :not_ever,
    max_concurrent: 1,
    try_timeout: hung_try_limit,
    limits: tasks.Limits { cpu: :total(hung_try_limit) },
  }

  Reratings {}.run_calls(:exact, try_next_page, options)
}

fn try_next_page(_period: Text, job: jobs.Job<StatementKey>) {
  is_done = transaction(tx => rerate_page(edit tx, job.value))
  if not is_done { fail jobs.again_in(0s) }
}

// Re-rates a statement's next page of calls, and returns whether it's done. A page is no larger
// than a batch, so other writes wait no longer for one. A call that's posted between pages may be
// passed over, but it has the newest terms already.
pub fn rerate_page(edit tx: Tx, key: StatementKey, limit: Int = 1000) -> Bool {
  claim before Db.tx_read { take_turn returned _ }

  take_turn(edit tx)

  // There's no row if this server froze, and has woken after another did its job. The period may
  // have closed since, or its plan changed, and then this statement alone would get the new terms.
  progress = tx.one<Progress>("select next_page from {awaiting(key)}") else return true
  wanted = db.PageRequest { after: progress.next_page, limit }
  page = page_of_calls<CallToRerate>(edit tx, key, wanted)

  known = tariffs.load(edit tx, [key.account_id])
  rerate_calls(edit tx, key, page.items, known.tariff(key.account_id, key.period))
  if page.next is some(next) {
    tx.must_change("update {awaiting(key)} set next_page = {next}")
    return false
  }

  mark_up_to_date(edit tx, [key], known)
  tx.must_change("delete from {awaiting(key)}")
  true
}

fn rerate_calls(edit tx: Tx, key: StatementKey, listed: [CallToRerate], tariff: Tariff) {
  matching = rates.load(
    edit tx,
    listed.filter_map(call => (copy tariff.plan_id, copy try call.called_number)),
  )
  _ = db_group.update_each(
    edit tx,
    listed,
    Entry {},
    (entry, groups, call) => declare(edit entry, edit groups, key, call.id),
    (entry, _) => entry.rerate(tariff, matching),
  )
}

data CallToRerate is Row { id: Id, started_at: Moment, called_number: CalledNumber? }
