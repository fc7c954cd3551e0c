// A plan as the database has it. Only this module writes one, so its rates always follow its
// destinations.
import error
import json
import sql { Row }
import server/db { Tx }
import ./destinations { Destinations }
import ./ids { Id }
import ./rates
import ./rating { Terms }

pub data SavedPlan { id: Id, terms: json.AsText<Terms>, destinations: json.AsText<Destinations> }
pub SavedPlan is Row

pub fn SavedPlan.has_same_terms(self, other: SavedPlan) -> Bool {
  @terms == other.terms and @destinations == other.destinations
}

pub fn load(edit tx: Tx, id: Str) -> SavedPlan {
  error.found(tx.one<SavedPlan>("select * from plan where id = {id}"))
}

pub fn add(edit tx: Tx, plan: SavedPlan) { save(edit tx, plan, earlier: none) }

// This outdates statements, so it needs the ledger's turn, and package.stet keeps it to the ledger.
pub fn correct(edit tx: Tx, earlier: SavedPlan, plan: SavedPlan) {
  if not plan.has_same_terms(earlier) { save(edit tx, plan, earlier) }
}

fn save(edit tx: Tx, plan: SavedPlan, earlier: read SavedPlan?) {
  if earlier is some(was) {
    tx.must_change("""
      update plan
      set terms = {plan.terms}, destinations = {plan.destinations}, revision = revision + 1
      where id = {plan.id}
      """)
    if plan.destinations == was.destinations { return }
  } else {
    _ = tx.execute_one<Id>("""
      insert into plan (id, terms, destinations)
      values ({plan.id}, {plan.terms}, {plan.destinations})
      on conflict (id) do nothing returning id
      """)
      else fail error.conflict("there's already a plan with that id", code: "id_taken")
  }

  rates.save(edit tx, plan.id, plan.destinations.value)
}
