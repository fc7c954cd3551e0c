// Staff define rate plans, and correct them.
import error
import format { Flat }
import json { Json }
import sql { Row }
import server/db { Page, Tx }
import server/http { Created, SignedIn, Staff }
import server/verbs { Verbs }
import ./destinations { Destinations }
import ./ids { Id }
import ./ledger
import ./paging { Paging }
import ./rates
import ./rating { Terms }

// The largest plan has about 300 KB of JSON, or twice that if it's indented.
const max_body = 1 << 20

pub fn add_routes(edit router: http.Router<Text>) {
  router.with(http.Options { max_body }, group => group.change("POST /plans", add_plan))
  router.read("GET /plans/:id", show_plan)

  // A page may have 500 of the largest plans.
  router.with(http.Options { cpu: 20s, memory: 1 << 30 }, group => {
    group.read("GET /plans", list_plans)
  })

  // This may have to wait for the ledger.
  router.with(http.Options { max_body, cpu: 5s, time_limit: 2m }, group => {
    group.write("PUT /plans/:id/terms", correct_plan)
  })
}

// A request may leave `destinations` out. A reply always has them.
data AllTerms { own: Flat<Terms>, destinations: Destinations? = none }
AllTerms is Json { is_saved = true }

data Plan is Json { id: Id, terms: AllTerms }
data PlanRow is Row { id: Id, terms: json.AsText<Terms>, destinations: json.AsText<Destinations> }

fn PlanRow.plan(self) -> Plan {
  Plan { id: @id, terms: AllTerms { own: Flat(@terms.value), destinations: @destinations.value } }
}

fn add_plan(_: Staff<Text>, edit tx: Tx, plan: Plan) -> Created<Plan> {
  listed: Destinations = plan.terms.destinations else []
  added = tx.execute_one<PlanRow>("""
    insert into plan (id, terms, destinations)
    values ({plan.id}, {json.AsText(plan.terms.own.value)}, {json.AsText(listed)})
    on conflict (id) do nothing returning *
    """)
    else fail error.conflict("there's already a plan with that id", code: "id_taken")
  rates.save(edit tx, plan.id, listed)
  Created(added.plan())
}

fn list_plans(_: SignedIn<Text>, paging: Paging) -> Page<Plan> {
  rows: sql.Rows<PlanRow> = "select * from plan"
  page = db.page<PlanRow>(rows, "id", paging.page())
  Page { items: page.items.map(row => row.plan()), next: page.next }
}

fn show_plan(_: SignedIn<Text>, id: Id) -> Plan {
  error.found(db.one<PlanRow>("select * from plan where id = {id}")).plan()
}

fn correct_plan(_: Staff<Text>, id: Id, terms: AllTerms) -> Plan {
  ledger.transaction(tx => ledger.correct_plan(edit tx, id, terms.own.value, terms.destinations))
  Plan { id, terms: AllTerms { ..terms, destinations: terms.destinations else [] } }
}
