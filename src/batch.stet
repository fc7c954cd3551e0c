// Decides what becomes of each record in a batch. ledger/posting.stet looks up the facts, and saves
// the result.
import json { Json }
import time { YearMonth }
import ./statement { Record, StatementKey }
import ./tariffs { Tariffs }

// A `duplicate` is the same record again. A `conflict` has a rated id, and other details.
pub type Outcome = rated | duplicate | conflict | unknown_account | period_closed
pub Outcome is Json

// A record that's to be rated, and the statement that it goes in.
pub data Posting { key: StatementKey, record: Record }

pub data Sorted { outcomes: List<Outcome>, postings: List<Posting> }

pub fn sort(
  records: [Record],
  already_rated: Map<Text, Record>,
  known: Tariffs,
  closed: Set<YearMonth>,
) -> Sorted {
  // Each record gets one outcome, and those that are posted are just those reported as rated.
  claim result.outcomes.size == records.size
  claim result.postings.map(posting => posting.record)
    == reported_as_rated(records, result.outcomes)

  // Nobody is charged twice, whether the id was rated before or is repeated in the batch.
  claim every posting in result.postings { not already_rated.has(posting.record.id) }
  claim every at in 0..result.postings.size {
    every earlier in 0..at {
      result.postings[earlier].record.id != result.postings[at].record.id
    }
  }

  // Nobody is charged for another's call, or in another period or a closed one.
  claim every posting in result.postings {
    posting.key.account_id == posting.record.account_id
      and known.period_of(posting.record) == some(posting.key.period)
      and not closed.has(posting.key.period)
  }

  // A record is only turned away for the reason that's given, so a good one is always rated.
  claim every at, record in records {
    is_deserved(
      result.outcomes[at],
      record,
      rated_with(record.id, already_rated, reported_as_rated(records[..at], result.outcomes[..at])),
      known.period_of(record),
      closed,
    )
  }

  var rated = copy already_rated, outcomes = List<Outcome>(), postings = List<Posting>()
  for at, record in records {
    invariant outcomes.size == at
    invariant postings.map(posting => posting.record) == reported_as_rated(records[..at], outcomes)
    invariant every id: Text {
      if already_rated.has(id) { rated.has(id) }
    }

    invariant every posting in postings { rated.has(posting.record.id) }
    invariant every id: Text {
      rated.get(id) == rated_with(id, already_rated, reported_as_rated(records[..at], outcomes))
    }

    // Stating this for the records so far keeps the search for the last claim short.
    invariant every done in 0..at {
      is_deserved(
        outcomes[done],
        records[done],
        rated_with(
          records[done].id,
          already_rated,
          reported_as_rated(records[..done], outcomes[..done]),
        ),
        known.period_of(records[done]),
        closed,
      )
    }

    match place(record, rated, known, closed) {
      :skip(outcome) => outcomes.push(outcome)
      :add_to(key) => {
        postings.push(Posting { key, record })
        rated[record.id] = record
        outcomes.push(:rated)
      }
    }
  }

  Sorted { outcomes, postings }
}

spec fn reported_as_rated(records: [Record], outcomes: [Outcome]) -> [Record] {
  if records.is_empty() or outcomes.size != records.size { return [] }
  last = records.size - 1
  earlier = reported_as_rated(records[..last], outcomes[..last])
  if outcomes[last] == :rated { earlier + [records[last]] } else { earlier }
}

// The record that's rated under this id, whether that was before the batch or in it.
spec fn rated_with(id: Text, before_batch: Map<Text, Record>, in_batch: [Record]) -> Record? {
  last = in_batch.last() else return before_batch.get(id)
  if last.id == id { last } else { rated_with(id, before_batch, in_batch[..in_batch.size - 1]) }
}

// `earlier` is the record that has this one's id, and `period` is none if its account is unknown.
spec fn is_deserved(
  outcome: Outcome,
  record: Record,
  earlier: Record?,
  period: YearMonth?,
  closed: Set<YearMonth>,
) -> Bool {
  match outcome {
    :rated => earlier is none and period is some(month) and not closed.has(month)
    :duplicate => earlier == some(record)
    :conflict => earlier is some(other) and other != record
    :unknown_account => earlier is none and period is none
    :period_closed => earlier is none and period is some(month) and closed.has(month)
  }
}

type Placement = add_to(StatementKey) | skip(Outcome)

fn place(
  record: Record,
  rated: Map<Text, Record>,
  known: Tariffs,
  closed: Set<YearMonth>,
) -> Placement {
  // An id that's already rated is never added again, to any account or period.
  claim rated.has(record.id) == (result is :skip(:duplicate | :conflict))
  claim if result is :add_to(key) {
    key.account_id == record.account_id and not closed.has(key.period)
  }

  spec outcome = if result is :skip(reason) { reason } else { Outcome.rated }
  claim is_deserved(outcome, record, rated.get(record.id), known.period_of(record), closed)

  if rated.get(record.id) is some(earlier) {
    return :skip(if earlier == record { :duplicate } else { :conflict })
  }

  period = known.period_of(record) else return :skip(:unknown_account)
  if closed.has(period) { return :skip(:period_closed) }
  :add_to(StatementKey { period, account_id: record.account_id })
}
