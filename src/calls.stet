// Staff post batches of call detail records.
import json { Json }
import server/db { Tx }
import server/http { Staff }
import server/verbs { Verbs }
import ./ids { Id }
import ./ledger { Outcome }
import ./statement { Record }

pub fn add_routes(edit router: http.Router<Text>) {
  router.with(http.Options { max_body: 1 << 20, cpu: 20s, time_limit: 2m }, group => {
    group.change("POST /calls", post_batch)
  })
}

type Records = List<Record> where it.size <= 1000, "can have at most 1000 records"

data Batch is Json { records: Records }
data Refusal is Json { index: Int, id: Id, reason: Outcome }
data Receipt is Json { rated: Int, duplicates: Int, refused: List<Refusal> }

fn post_batch(_: Staff<Text>, edit tx: Tx, batch: Batch) -> Receipt {
  var receipt = Receipt { rated: 0, duplicates: 0, refused: [] }
  for index, outcome in ledger.post(edit tx, batch.records) {
    match outcome {
      :rated => receipt.rated += 1
      :duplicate => receipt.duplicates += 1
      else => receipt.refused.push(Refusal { index, id: batch.records[index].id, reason: outcome })
    }
  }

  receipt
}
