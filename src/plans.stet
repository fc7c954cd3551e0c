// Staff define rate plans, and correct them.
import error
import json { Json }
import sql { Row }
import server/db { Page, Tx }
import server/http { Created, SignedIn, Staff }
import server/verbs { Verbs }
import ./ids { Id }
import ./ledger
import ./paging { Paging }
import ./rating { Terms }

pub fn add_routes(edit router: http.Router<Text>) {
  router.change("POST /plans", add_plan)
  router.read("GET /plans", list_plans)
  router.read("GET /plans/:id", show_plan)

  // This may have to wait while a large statement is re-rated.
  router.with(http.Options { cpu: 5s, time_limit: 2m }, group => {
    group.write("PUT /plans/:id/terms", correct_plan)
  })
}

data Plan is Json { id: Id, terms: Terms }
data PlanRow is Row { id: Id, terms: json.AsText<Terms> }

fn PlanRow.plan(self) -> Plan { Plan { id: @id, terms: @terms.value } }

fn add_plan(_: Staff<Text>, edit tx: Tx, plan: Plan) -> Created<Plan> {
  added = tx.execute_one<PlanRow>("""
    insert into plan (id, terms) values ({plan.id}, {json.AsText(plan.terms)})
    on conflict (id) do nothing returning *
    """)
    else fail error.conflict("there's already a plan with that id", code: "id_taken")
  Created(added.plan())
}

fn list_plans(_: SignedIn<Text>, paging: Paging) -> Page<Plan> {
  rows: sql.Rows<PlanRow> = "select * from plan"
  page = db.page<PlanRow>(rows, "id", paging.page())
  Page { items: page.items.map(row => row.plan()), next: page.next }
}

fn show_plan(_: SignedIn<Text>, id: Id) -> Plan {
  error.found(db.one<PlanRow>("select * from plan where id = {id}")).plan()
}

fn correct_plan(_: Staff<Text>, id: Id, terms: Terms) -> Plan {
  ledger.transaction(tx => ledger.correct_plan(edit tx, id, terms))
  Plan { id, terms }
}
