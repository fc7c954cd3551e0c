// Staff post batches of call detail records.
import json { Json }
import server/http { Staff }
import server/verbs { Verbs }
import ./batch { Outcome }
import ./ids { Id }
import ./ledger
import ./statement { Record }

pub fn add_routes(edit router: http.Router<Text>) {
  router.with(http.Options { max_body: 1 << 20, cpu: 20s, time_limit: 2m }, group => {
    group.write("POST /calls", post_batch)
  })
}

type Records = List<Record> where it.size <= 1000, "can have at most 1000 records"

data Batch is Json { records: Records }
data Refusal is Json { index: Int, id: Id, reason: Outcome }
data Receipt is Json { rated: Int, duplicates: Int, refused: List<Refusal> }

fn post_batch(_: Staff<Text>, posted: Batch) -> Receipt {
  receipt_for(posted.records, ledger.transaction(tx => ledger.post(edit tx, posted.records)))
}

fn receipt_for(records: [Record], outcomes: [Outcome]) -> Receipt {
  proved require outcomes.size == records.size

  // The receipt accounts for every record, and names each that was refused.
  claim result.rated + result.duplicates + result.refused.size == outcomes.size
  claim result.rated == outcomes.count(outcome => outcome == :rated)
  claim result.duplicates == outcomes.count(outcome => outcome == :duplicate)
  claim every at, outcome in outcomes {
    if outcome is not :rated | :duplicate {
      any refusal in result.refused {
        refusal.index == at and refusal.id == records[at].id and refusal.reason == outcome
      }
    }
  }

  var receipt = Receipt { rated: 0, duplicates: 0, refused: [] }
  for index, outcome in outcomes {
    match outcome {
      :rated => receipt.rated += 1
      :duplicate => receipt.duplicates += 1
      else => receipt.refused.push(Refusal { index, id: records[index].id, reason: outcome })
    }
  }

  receipt
}
