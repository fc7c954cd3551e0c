// The carrier's customers, each of which is on a rate plan.
import error
import json { Json }
import sql { Row }
import tzdata
import server/db { Page, Tx }
import server/http { Created, SignedIn, Staff }
import server/verbs { Verbs }
import ./ids { Id }
import ./paging { Paging }

pub fn add_routes(edit router: http.Router<Text>) {
  router.change("POST /accounts", add_account)
  router.read("GET /accounts", list_accounts)
  router.read("GET /accounts/:id", show_account)
}

type Name = Text where 1 <= it.char_count() <= 200

// The time zone is never changed, so a call stays in the period that it was first put in.
data Account is Json, Row { id: Id, name: Name, time_zone: Text = "UTC", plan_id: Id }

fn add_account(_: Staff<Text>, edit tx: Tx, new: Account) -> Created<Account> {
  _ = error.check_field("time_zone", tzdata.load(new.time_zone), "isn't a known time zone")
  check_plan(edit tx, new.plan_id)
  Created(
    tx.execute_one<Account>("""
      insert into account (id, name, time_zone, plan_id)
      values ({new.id}, {new.name}, {new.time_zone}, {new.plan_id})
      on conflict (id) do nothing returning *
      """)
      else fail error.conflict("there's already an account with that id", code: "id_taken")
  )
}

fn check_plan(edit tx: Tx, id: Id) {
  _ = error.check_field(
    "plan_id",
    tx.one<Text>("select id from plan where id = {id}"),
    "isn't a plan",
  )
}

fn list_accounts(_: SignedIn<Text>, paging: Paging) -> Page<Account> {
  rows: sql.Rows<Account> = "select * from account"
  db.page<Account>(rows, "id", paging.page())
}

fn show_account(_: SignedIn<Text>, id: Id) -> Account {
  error.found(db.one<Account>("select * from account where id = {id}"))
}
