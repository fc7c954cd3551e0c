// Rating a batch of records, and adding them to their statements.
part of ledger

// Returns an outcome for each record, in order. Only those that are `rated` change anything.
pub fn post(edit tx: Tx, records: [Record]) -> List<Outcome> {
  claim before Db.tx_read { take_turn returned _ }

  // The whole batch is sorted, by the rated ids and the closed periods that were looked up.
  claim before batch.sort(sorting, rated, _, closed) {
    sorting == records
      and (any already_rated(_, asked) returned found {
        asked == records and identical(found, rated)
      })
      and (any closed_periods(_) returned found { identical(found, closed) })
  }

  // What's saved is what's reported.
  claim save.calls.size <= 1
  claim if succeeds {
    any batch.sort(_, _, _, _) returned sorted {
      result == sorted.outcomes and save(postings: sorted.postings) returned _
    }
  }

  take_turn(edit tx)
  known = tariffs.load(edit tx, records.map(record => copy record.account_id))
  closed = closed_periods(edit tx)
  sorted = batch.sort(records, already_rated(edit tx, records), known, closed)
  save(edit tx, sorted.postings, known)
  sorted.outcomes
}

fn already_rated(edit tx: Tx, records: [Record]) -> Map<Text, Record> {
  ids = records.map(record => copy record.id)
  found = tx.all<Record>("""
    select id, account_id, called_number, started_at, duration_seconds
    from {calls()} where id = any({ids})
    """)
  Map.of(found, record => (record.id, record))
}

fn save(edit tx: Tx, postings: [Posting], known: Tariffs) {
  claim if succeeds {
    db_group.update_each<Posting, Entry, StatementKey?>(items: postings) returned _
  }

  matching = rates.load(edit tx, postings.filter_map((Posting { key, record }) => {
    number = try record.called_number
    (known.tariff(key.account_id, key.period).plan_id, copy number)
  }))

  begun = db_group.update_each(
    edit tx,
    postings,
    Entry {},
    (entry, groups, Posting { key, record }) => declare(edit entry, edit groups, key, record.id),
    (entry, Posting { key, record }) => {
      is_first = entry.totals is none
      entry.post(known.tariff(key.account_id, key.period), matching, record)
      if is_first { some(copy key) } else { none }
    },
  )

  // Only a statement's first call counts, since a later one leaves the others as they were rated.
  mark_up_to_date(edit tx, begun.filter_map(key => key), known)
}
