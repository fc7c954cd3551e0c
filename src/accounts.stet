// The carrier's customers, each of which is on a rate plan.
import error
import format { Flat }
import json { Json }
import sql { Row }
import time { YearMonth }
import tzdata
import server/db { Page, Tx }
import server/http { Created, SignedIn, Staff }
import server/verbs { Verbs }
import ./ids { Id }
import ./ledger
import ./paging { Paging }
import ./tariffs { Tariffs }

pub fn add_routes(edit router: http.Router<Text>) {
  router.change("POST /accounts", add_account)
  router.query("GET /accounts/:id", show_account)
  router.query("GET /accounts/:id/plan-changes", list_plan_changes)

  // This reads every move of a page of accounts.
  router.with(http.Options { cpu: 5s }, group => group.query("GET /accounts", list_accounts))

  // These may have to wait for the ledger.
  router.with(http.Options { time_limit: 2m }, group => {
    group.write("PATCH /accounts/:id", correct_account)
    group.write("PUT /accounts/:id/plan-changes/:first_period", change_plan)
  })
}

type Name = Text where 1 <= it.char_count() <= 200

// The plan is the one that applies until the account's first change of plan.
data Account is Json, Row { id: Id, name: Name, time_zone: Text = "UTC", plan_id: Id }

data AccountView is Json { account: Flat<Account>, current_plan_id: Text }

// Every route shows an account this way. `known` is none for a new one, which has no moves to load.
fn Account.view(self, known: read Tariffs?, now: Moment) -> AccountView {
  AccountView { account: Flat(self), current_plan_id: known?.plan_at(@id, now) else @plan_id }
}

fn views(edit tx: Tx, accounts: [Account]) -> List<AccountView> {
  known = tariffs.load(edit tx, accounts.map(account => copy account.id))
  now = Clock.now()
  accounts.map(account => account.view(known, now))
}

fn view(edit tx: Tx, id: Id) -> AccountView {
  account = error.found(tx.one<Account>("select * from account where id = {id}"))
  views(edit tx, [account])[0]
}

fn add_account(_: Staff<Text>, edit tx: Tx, new: Account) -> Created<AccountView> {
  check_zone(new.time_zone)
  check_plan(edit tx, new.plan_id)
  added = tx.execute_one<Account>("""
    insert into account (id, name, time_zone, plan_id)
    values ({new.id}, {new.name}, {new.time_zone}, {new.plan_id})
    on conflict (id) do nothing returning *
    """)
    else fail error.conflict("there's already an account with that id", code: "id_taken")
  Created(added.view(known: none, now: Clock.now()))
}

fn check_zone(time_zone: Str) {
  claim succeeds == (tzdata.load(time_zone) is not none)

  _ = error.check_field("time_zone", tzdata.load(time_zone), "isn't a known time zone")
}

fn check_plan(edit tx: Tx, id: Id) {
  _ = error.check_field(
    "plan_id",
    tx.one<Text>("select id from plan where id = {id}"),
    "isn't a plan",
  )
}

fn list_accounts(_: SignedIn<Text>, edit tx: Tx, paging: Paging) -> Page<AccountView> {
  rows: sql.Rows<Account> = "select * from account"
  page = tx.page<Account>(rows, "id", paging.page())
  Page { items: views(edit tx, page.items), next: page.next }
}

fn show_account(_: SignedIn<Text>, edit tx: Tx, id: Id) -> AccountView { view(edit tx, id) }

// A field that's left out, or null, stays as it is.
data Correction is Json { name: Name?, time_zone: Text? }

fn correct_account(_: Staff<Text>, id: Id, correction: Correction) -> AccountView {
  // An unknown zone would stop every batch that has one of the account's calls.
  claim before ledger.correct_zone(_, _, saved) { check_zone(saved) returned _ }

  if correction.time_zone is some(time_zone) { check_zone(time_zone) }
  ledger.transaction(tx => {
    if correction.name is some(name) { ledger.correct_name(edit tx, id, name) }
    if correction.time_zone is some(time_zone) { ledger.correct_zone(edit tx, id, time_zone) }
    view(edit tx, id)
  })
}

data NewPlan is Json { plan_id: Id }
data PlanChange is Json, Row { first_period: YearMonth, plan_id: Id }

// A change starts with a period, so that earlier ones are still rated and re-rated by the old plan.
fn change_plan(_: Staff<Text>, id: Id, first_period: YearMonth, new: NewPlan) -> PlanChange {
  ledger.transaction(tx => {
    check_account(edit tx, id)
    check_plan(edit tx, new.plan_id)
    ledger.change_plan(edit tx, id, first_period, new.plan_id)
  })

  PlanChange { first_period, plan_id: new.plan_id }
}

fn list_plan_changes(_: SignedIn<Text>, edit tx: Tx, id: Id, paging: Paging) -> Page<PlanChange> {
  check_account(edit tx, id)
  rows: sql.Rows<PlanChange> =
    "select first_period, plan_id from plan_change where account_id = {id}"
  tx.page<PlanChange>(rows, "first_period", paging.page())
}

fn check_account(edit tx: Tx, id: Id) {
  _ = error.found(tx.one<Text>("select id from account where id = {id}"))
}
