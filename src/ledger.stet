// The only module that writes statements, rated calls and closed periods, or changes an account
// or what its calls are rated by. Other modules get read-only rows.
import error
import json { Json }
import sql { Row }
import time { YearMonth }
import server/db { Db, Tx }
import server/db_group
import server/jobs_sql
import server/marks
import server/row
import server/slots
import server/tables
import ./batch { Outcome, Posting }
import ./destinations { Destinations }
import ./ids { Id }
import ./numbers { CalledNumber }
import ./rates
import ./rating { Terms }
import ./statement { Entry, Record, StatementKey, Tariff }
import ./tariffs { Tariffs }

pub type Statements {}
Statements is tables.Shared { name = "statement" }

pub type Calls {}
Calls is tables.Shared { name = "rated_call" }

pub type ClosedPeriods {}
ClosedPeriods is tables.Shared { name = "closed_period" }

pub fn statements() -> sql.Rows<Statements> { Statements.rows().read_only() }
pub fn calls() -> sql.Rows<Calls> { Calls.rows().read_only() }

// Reads a page of one statement's calls, in order of their starts, and no others. The condition and
// the order are those of the index `rated_call_in_order`.
pub fn page_of_calls<R: Row + Owned>(
  edit tx: Tx,
  key: StatementKey,
  wanted: db.PageRequest,
) -> db.Page<R> {
  name = "{key.period}/{key.account_id}"
  rows = calls().where("period || '/' || account_id = {name}")

  // If Postgres took the statement for a small one, as it does any that it hasn't analyzed, it
  // would read and sort all of its calls for each page.
  _ = tx.one<Text>("select set_config('enable_sort', 'off', true)")
  page = tx.page<R>(rows, "started_at, id", wanted)
  _ = tx.one<Text>("select set_config('enable_sort', 'on', true)")
  page
}

// Every write begins with this, so writes take turns across all copies of the server, and what one
// has read is still true when it commits. Batches share accounts, so as serializable transactions
// they would keep conflicting and starting again. Each writer claims that it reads nothing sooner.
fn take_turn(edit tx: Tx) { tx.must_change("update ledger_turn set turns = turns + 1") }

// The transaction for any of this module's writes. Many may be waiting for the lock, so a server's
// writes line up here, and only the first of them has a connection.
pub fn transaction<R>(write: marks.Change<Tx, R>) -> R {
  slots.run_when_free("ledger", () => 1, 2m, () => db.transaction(write))
    else fail error.unavailable("the ledger was busy for too long")
}

// Says where an entry is stored. Its call shares the lock of its statement.
fn declare(edit entry: Entry, edit groups: db_group.Groups, key: StatementKey, call_id: Id) {
  groups.add(
    db_group.key(["{key.period}", key.account_id]),
    edit entry.totals,
    (totals, stored) => stored.row("statement (period, account_id)", edit totals),
    totals => totals?.is_consistent() else true,
  )

  groups.add(
    db_group.key(["{key.period}", key.account_id, call_id]),
    edit entry.call,
    (call, stored) => {
      stored.row("rated_call (period, account_id, id)", edit call)
      stored.lock_by(["period", "account_id"])
    },
    call => call?.is_consistent() else true,
  )
}

// ## Outdated statements
// The plan that each statement is rated by, and the revision that it had then. A correction starts
// a new revision, and so outdates years of statements without writing to any.
pub type RatedBy {}
RatedBy is tables.Shared { name = "rated_by" }

// Every other statement is outdated, including one that has no row here.
fn up_to_date() -> sql.Rows<RatedBy> {
  RatedBy.rows().read_only().where("(plan_id, revision) in (select id, plan.revision from plan)")
}

// Records that all of these statements' calls are rated by the terms that they have now.
fn mark_up_to_date(edit tx: Tx, keys: [StatementKey], known: Tariffs) {
  if keys.is_empty() { return }
  periods = keys.map(key => key.period)
  account_ids = keys.map(key => copy key.account_id)
  plan_ids = keys.map(key => known.tariff(key.account_id, key.period).plan_id)
  tx.execute("""
    insert into {RatedBy.rows()} (period, account_id, plan_id, revision)
    select period, account_id, plan_id, revision
    from unnest({periods}::text[], {account_ids}::text[], {plan_ids}::text[])
      as marked (period, account_id, plan_id)
    join plan on plan.id = marked.plan_id
    on conflict (period, account_id)
      do update set plan_id = excluded.plan_id, revision = excluded.revision
    """)
}

fn count_outdated(edit tx: Tx, period: YearMonth) -> Int {
  row.required(tx.one<Int>("""
    select (select count(*) from {statements()} where period = {period})
      - (select count(*) from {up_to_date()} where period = {period})
    """))
}

// How many of a period's statements are outdated, or were when it closed.
pub fn outdated(edit tx: Tx, period: YearMonth) -> Int {
  tx.one<Int>("select outdated from {ClosedPeriods.rows()} where period = {period}")
    else count_outdated(edit tx, period)
}

// ## Closing
pub fn is_closed(edit tx: Tx, period: YearMonth) -> Bool { closed_periods(edit tx).has(period) }

fn closed_periods(edit tx: Tx) -> Set<YearMonth> {
  Set.of(tx.all<YearMonth>("select period from {ClosedPeriods.rows()}"))
}

// With `as_rated`, outdated statements keep the charges that they have.
pub fn close(edit tx: Tx, period: YearMonth, as_rated: Bool) {
  claim before Tx.execute { is_being_rerated(_, period) returned false }
  claim before Tx.execute { as_rated or count_outdated(_, period) returned 0 }
  claim before Db.tx_read { take_turn returned _ }

  take_turn(edit tx)
  if is_being_rerated(edit tx, period) {
    fail error.conflict("the period is still being re-rated", code: "period_rerating")
  }

  if is_closed(edit tx, period) { return }
  count = count_outdated(edit tx, period)
  if count != 0 and not as_rated {
    fail error.conflict(
      "the period has outdated statements, so re-rate it or close it with as_rated=true",
      code: "period_outdated",
    )
  }

  tx.execute("insert into {ClosedPeriods.rows()} (period, outdated) values ({period}, {count})")
}

pub fn reopen(edit tx: Tx, period: YearMonth) {
  claim before Tx.execute { take_turn returned _ }

  take_turn(edit tx)
  tx.execute("delete from {ClosedPeriods.rows()} where period = {period}")
}

// ## Correcting a name
// The name that an account had when a period closed, if it's been corrected since.
pub type ClosedNames {}
ClosedNames is tables.Shared { name = "closed_name" }

pub fn closed_names() -> sql.Rows<ClosedNames> { ClosedNames.rows().read_only() }

// A closed period's downloads mustn't change, so it keeps the first name that's replaced.
pub fn correct_name(edit tx: Tx, account_id: Id, name: Str) {
  claim before Tx.execute { take_turn returned _ }

  take_turn(edit tx)
  tx.execute("""
    insert into {ClosedNames.rows()} (period, account_id, name)
    select period, account_id, account.name
    from {ClosedPeriods.rows()} join {statements()} using (period)
      join account on account.id = statement.account_id
    where account_id = {account_id} and account.name <> {name}
    on conflict (period, account_id) do nothing
    """)
  tx.execute("update account set name = {name} where id = {account_id}")
}

// ## Re-rating
// The statements that await re-rating. Each one's calls before `next_page` are at the newest terms.
pub type Awaiting {}
Awaiting is tables.Shared { name = "awaiting" }

data Progress is Row { next_page: Text? }

fn awaiting(key: StatementKey) -> sql.Writable<Awaiting, sql.Everyone> {
  Awaiting.rows().where("period = {key.period} and account_id = {key.account_id}")
}

// Each of those statements has a job, which goes on until its row has gone. Its owner is the
// period.
pub data Reratings {}

pub Reratings is jobs_sql.Queue<Text> {
  name = "reratings"
  Value = StatementKey
}

pub fn awaiting_rerating(edit tx: Tx, period: YearMonth) -> Int {
  row.required(tx.one<Int>("select count(*) from {Awaiting.rows()} where period = {period}"))
}

// The first 100 accounts whose re-rating has failed. A job keeps its last error until it's done.
pub fn failing(edit tx: Tx, period: YearMonth) -> List<Id> {
  tx.all<Id>("""
    select account_id from {Awaiting.rows()}
    where period = {period} and account_id = any(array(
      select value::jsonb ->> 'account_id' from st_jobs
      where queue = 'reratings' and owner = {period} and last_error is not null))
    order by account_id limit 100
    """)
}

fn is_being_rerated(edit tx: Tx, period: YearMonth) -> Bool {
  awaiting_rerating(edit tx, period) > 0
}

pub fn start_rerating(edit tx: Tx, period: YearMonth) {
  claim before Db.tx_read { take_turn returned _ }

  take_turn(edit tx)
  if is_closed(edit tx, period) {
    fail error.conflict("the period is closed, so reopen it first", code: "period_closed")
  }

  queue_for_rerating(edit tx, statements().where("period = {period}"))
}

fn queue_for_rerating(edit tx: Tx, rows: sql.Rows<Statements>) {
  added = tx.execute_all<StatementKey>("""
    insert into {Awaiting.rows()} (period, account_id) select period, account_id from {rows}
    on conflict (period, account_id) do nothing returning period, account_id
    """)
  for key in added { Reratings {}.add(edit tx, "{key.period}", key) }

  // The others have jobs already, and go back to their first call. A plain update would need a
  // join, which Postgres may plan for one row of each table, when it hasn't analyzed them.
  tx.execute("""
    insert into {Awaiting.rows()} (period, account_id) select period, account_id from {rows}
    on conflict (period, account_id) do update set next_page = null
      where awaiting.next_page is not null
    """)
}

// Re-rates a statement's next page of calls, and returns whether it's done. A page is no larger
// than a batch, so other writes wait no longer for one. A call that's posted between pages may be
// passed over, but it has the newest terms already.
pub fn rerate_page(edit tx: Tx, key: StatementKey, limit: Int = 1000) -> Bool {
  claim before Db.tx_read { take_turn returned _ }

  take_turn(edit tx)

  // There's no row if this server froze, and has woken after another did its job. The period may
  // have closed since, or its plan changed, and then this statement alone would get the new terms.
  progress = tx.one<Progress>("select next_page from {awaiting(key)}") else return true
  wanted = db.PageRequest { after: progress.next_page, limit }
  page = page_of_calls<CallToRerate>(edit tx, key, wanted)

  known = tariffs.load(edit tx, [key.account_id])
  rerate_calls(edit tx, key, page.items, known.tariff(key.account_id, key.period))
  if page.next is some(next) {
    tx.must_change("update {awaiting(key)} set next_page = {next}")
    return false
  }

  mark_up_to_date(edit tx, [key], known)
  tx.must_change("delete from {awaiting(key)}")
  true
}

fn rerate_calls(edit tx: Tx, key: StatementKey, listed: [CallToRerate], tariff: Tariff) {
  matching = rates.load(
    edit tx,
    listed.filter_map(call => (copy tariff.plan_id, copy try call.called_number)),
  )
  _ = db_group.update_each(
    edit tx,
    listed,
    Entry {},
    (entry, groups, call) => declare(edit entry, edit groups, key, call.id),
    (entry, _) => entry.rerate(tariff, matching),
  )
}

data CallToRerate is Row { id: Id, started_at: Moment, called_number: CalledNumber? }

// ## Changing what calls are rated by
data SavedTerms is Row { terms: json.AsText<Terms>, destinations: json.AsText<Destinations> }

fn saved_terms(edit tx: Tx, plan_id: Str) -> SavedTerms {
  error.found(tx.one<SavedTerms>("select terms, destinations from plan where id = {plan_id}"))
}

// Calls that are already rated keep their charges until their period is re-rated. `given` is none
// if the request left the destinations out.
pub fn correct_plan(edit tx: Tx, plan_id: Id, terms: Terms, given: Destinations?) {
  claim before Db.tx_read { take_turn returned _ }

  take_turn(edit tx)
  earlier = saved_terms(edit tx, plan_id)

  // A script that doesn't know about destinations mustn't wipe them.
  if not earlier.destinations.value.is_empty() {
    _ = error.check_field("destinations", given, "is needed, since the plan has some")
  }

  listed: Destinations = given else []
  if terms != earlier.terms.value or listed != earlier.destinations.value {
    tx.must_change("""
      update plan
      set terms = {json.AsText(terms)}, destinations = {json.AsText(listed)}, revision = revision + 1
      where id = {plan_id}
      """)
  }

  if listed != earlier.destinations.value { rates.save(edit tx, plan_id, listed) }

  account_ids = tx.all<Id>("""
    select id from account where plan_id = {plan_id}
    union select account_id from plan_change where plan_id = {plan_id}
    """)
  restart_reratings(edit tx, account_ids)
}

pub fn change_plan(edit tx: Tx, account_id: Id, first_period: YearMonth, plan_id: Id) {
  claim before Db.tx_read { take_turn returned _ }

  take_turn(edit tx)
  earlier = tariffs.load(edit tx, [account_id])
  tx.execute("""
    insert into plan_change (account_id, first_period, plan_id)
    values ({account_id}, {first_period}, {plan_id})
    on conflict (account_id, first_period) do update set plan_id = excluded.plan_id
    """)
  later = tariffs.load(edit tx, [account_id])

  // Every month that the move affects had the same plan as its first, so one comparison does.
  replaced = earlier.tariff(account_id, first_period).plan_id
  has_same_terms = saved_terms(edit tx, replaced) == saved_terms(edit tx, plan_id)

  // A statement whose terms are the same stays up to date, under the plan that it now has.
  unchanged = tx.all<StatementKey>("""
    select period, account_id from {up_to_date()} where account_id = {account_id}
    """)
    .filter(
      key => has_same_terms
        or earlier.tariff(account_id, key.period).plan_id
          == later.tariff(account_id, key.period).plan_id
    )
  tx.execute("delete from {RatedBy.rows()} where account_id = {account_id}")
  mark_up_to_date(edit tx, unchanged, later)
  restart_reratings(edit tx, [account_id])
}

// Calls that are already rated stay in their periods, and keep their charges until those are
// re-rated. The zone applies to every period, so all of the account's statements are outdated.
pub fn correct_zone(edit tx: Tx, account_id: Id, time_zone: Str) {
  claim before Db.tx_read { take_turn returned _ }

  take_turn(edit tx)
  earlier = error.found(tx.one<Text>("select time_zone from account where id = {account_id}"))
  if time_zone == earlier { return }

  tx.execute("update account set time_zone = {time_zone} where id = {account_id}")
  tx.execute("delete from {RatedBy.rows()} where account_id = {account_id}")
  restart_reratings(edit tx, [account_id])
}

// A re-rating that's under way may have done these accounts by the terms that have just changed. It
// has to do them again, or it would end with some at the old prices and some at the new.
fn restart_reratings(edit tx: Tx, account_ids: [Id]) {
  queue_for_rerating(edit tx, statements().where("""
    account_id = any({account_ids})
      and period = any(array(select distinct period from {Awaiting.rows()}))
    """))
}

// ## Posting
// Returns an outcome for each record, in order. Only those that are `rated` change anything.
pub fn post(edit tx: Tx, records: [Record]) -> List<Outcome> {
  claim before Db.tx_read { take_turn returned _ }

  // The whole batch is sorted, by the rated ids and the closed periods that were looked up.
  claim before batch.sort(sorting, rated, _, closed) {
    sorting == records
      and (any already_rated(_, asked) returned found {
        asked == records and identical(found, rated)
      })
      and (any closed_periods(_) returned found { identical(found, closed) })
  }

  // What's saved is what's reported.
  claim save.calls.size <= 1
  claim if succeeds {
    any batch.sort(_, _, _, _) returned sorted {
      result == sorted.outcomes and save(postings: sorted.postings) returned _
    }
  }

  take_turn(edit tx)
  known = tariffs.load(edit tx, records.map(record => copy record.account_id))
  closed = closed_periods(edit tx)
  sorted = batch.sort(records, already_rated(edit tx, records), known, closed)
  save(edit tx, sorted.postings, known)
  sorted.outcomes
}

fn already_rated(edit tx: Tx, records: [Record]) -> Map<Text, Record> {
  ids = records.map(record => copy record.id)
  found = tx.all<Record>("""
    select id, account_id, called_number, started_at, duration_seconds
    from {calls()} where id = any({ids})
    """)
  Map.of(found, record => (record.id, record))
}

fn save(edit tx: Tx, postings: [Posting], known: Tariffs) {
  claim if succeeds {
    db_group.update_each<Posting, Entry, StatementKey?>(items: postings) returned _
  }

  matching = rates.load(edit tx, postings.filter_map((Posting { key, record }) => {
    number = try record.called_number
    (known.tariff(key.account_id, key.period).plan_id, copy number)
  }))

  begun = db_group.update_each(
    edit tx,
    postings,
    Entry {},
    (entry, groups, Posting { key, record }) => declare(edit entry, edit groups, key, record.id),
    (entry, Posting { key, record }) => {
      is_first = entry.totals is none
      entry.post(known.tariff(key.account_id, key.period), matching, record)
      if is_first { some(copy key) } else { none }
    },
  )

  // Only a statement's first call counts, since a later one leaves the others as they were rated.
  mark_up_to_date(edit tx, begun.filter_map(key => key), known)
}
