// Staff define rate plans, and correct them.
import error
import format { Flat }
import json { Json }
import sql
import server/db { Page, Tx }
import server/http { Created, SignedIn, Staff }
import server/verbs { Verbs }
import ./destinations { Destinations }
import ./ids { Id }
import ./ledger
import ./paging { Paging }
import ./rating { Terms }
import ./saved_plans { SavedPlan }

// The largest plan has about 300 KB of JSON, or twice that if it's indented.
const max_body = 1 << 20

pub fn add_routes(edit router: http.Router<Text>) {
  router.with(http.Options { max_body }, group => group.change("POST /plans", add_plan))
  router.read("GET /plans/:id", show_plan)

  // A page may have 500 of the largest plans.
  router.with(http.Options { cpu: 20s, memory: 1 << 30 }, group => {
    group.read("GET /plans", list_plans)
  })

  // This may have to wait for the ledger.
  router.with(http.Options { max_body, cpu: 5s, time_limit: 2m }, group => {
    group.write("PUT /plans/:id/terms", correct_plan)
  })
}

// A request may leave `destinations` out. A reply always has them.
data AllTerms { own: Flat<Terms>, destinations: Destinations? = none }
AllTerms is Json { is_saved = true }

data Plan is Json { id: Id, terms: AllTerms }

fn AllTerms.to_save(self, id: Id) -> SavedPlan {
  listed: Destinations = @destinations else []
  SavedPlan { id, terms: json.AsText(@own.value), destinations: json.AsText(listed) }
}

fn view(saved: SavedPlan) -> Plan {
  terms = AllTerms { own: Flat(saved.terms.value), destinations: saved.destinations.value }
  Plan { id: saved.id, terms }
}

fn add_plan(_: Staff<Text>, edit tx: Tx, new: Plan) -> Created<Plan> {
  plan = new.terms.to_save(new.id)
  saved_plans.add(edit tx, plan)
  Created(view(plan))
}

fn list_plans(_: SignedIn<Text>, paging: Paging) -> Page<Plan> {
  rows: sql.Rows<SavedPlan> = "select * from plan"
  page = db.page<SavedPlan>(rows, "id", paging.page())
  Page { items: page.items.map(view), next: page.next }
}

fn show_plan(_: SignedIn<Text>, id: Id) -> Plan {
  view(error.found(db.one<SavedPlan>("select * from plan where id = {id}")))
}

fn correct_plan(_: Staff<Text>, id: Id, terms: AllTerms) -> Plan {
  plan = terms.to_save(id)
  ledger.transaction(tx => ledger.correct_plan(edit tx, plan, given: terms.destinations))
  view(plan)
}
