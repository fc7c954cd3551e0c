// A statement is one account's rated calls in one billing period, and their total. These are plain
// functions on plain values. ledger.stet loads and saves them.
import error
import json { Json }
import maps
import sql { Row }
import zone { Zone }
import ./ids { Id }
import ./local_time { CallStart }
import ./money { Cents, PricePerMinute, Rounding, Ticks }
import ./rating { CallSeconds, Terms }
import ./windows { Piece }

// A call detail record, as it's posted.
pub data Record { id: Id, account_id: Id, started_at: CallStart, duration_seconds: CallSeconds }
pub Record is Json
pub Record is Row

// What an account's calls are rated by.
pub data Tariff { terms: Terms, local: Zone }

pub data RatedCall {
  started_at: CallStart,
  duration_seconds: CallSeconds,
  billed_seconds: Int,
  pieces: json.AsText<List<Piece>>,
  peak_price: PricePerMinute,
  off_peak_price: PricePerMinute,
  charge_ticks: Ticks,
}

pub RatedCall is Row

pub data Totals {
  calls: Int,
  billed_seconds: Int,
  total_ticks: Ticks,
  rounding: Rounding,
  amount_due: Cents,
}

pub Totals is Row

// It has no totals until it has a call. The calls are keyed by their records' ids.
pub data Statement { totals: Totals? = none, calls: Map<Text, RatedCall> = Map() }

pub fn Statement.adds_up(self) -> Bool {
  totals = @totals else return @calls.is_empty()
  totals.total_ticks == maps.sum(@calls, call => call.charge_ticks)
    and totals.billed_seconds == maps.sum(@calls, call => call.billed_seconds)
    and totals.calls == @calls.size
    and totals.amount_due == money.to_cents(totals.total_ticks, totals.rounding)
}

fn Tariff.rate(self, started_at: CallStart, duration_seconds: CallSeconds) -> RatedCall {
  claim result.started_at == started_at and result.duration_seconds == duration_seconds
  claim result.billed_seconds >= max(duration_seconds, @terms.minimum_seconds)
  claim result.pieces.value.sum(piece => piece.seconds) == result.billed_seconds
  claim result.peak_price == @terms.peak_price and result.off_peak_price == @terms.off_peak_price
  claim result.charge_ticks
    == result.peak_price.units * windows.seconds_in(result.pieces.value, :peak)
      + result.off_peak_price.units * windows.seconds_in(result.pieces.value, :off_peak)

  rated = rating.rate(@terms, local_time.timeline(@local, started_at, duration_seconds))
  RatedCall {
    started_at,
    duration_seconds,
    billed_seconds: rated.billed_seconds,
    pieces: json.AsText(rated.pieces),
    peak_price: @terms.peak_price,
    off_peak_price: @terms.off_peak_price,
    charge_ticks: rated.charge,
  }
}

fn add_up(calls: Map<Text, RatedCall>, rounding: Rounding) -> Totals {
  total_ticks = Ticks.of(maps.sum(calls, call => call.charge_ticks))
    else fail error.conflict("an account's total would be too large", code: "total_too_large")
  Totals {
    calls: calls.size,
    billed_seconds: Int(maps.sum(calls, call => call.billed_seconds)),
    total_ticks,
    rounding,
    amount_due: money.to_cents(total_ticks, rounding),
  }
}

// Rates and adds each record whose id is new. The rounding rule is fixed by the first call.
pub fn Statement.post(edit self, tariff: Tariff, records: [Record]) {
  claim if succeeds and (old self).adds_up() { @adds_up() }

  // A call that's already rated stays as it is, and records that are all repeats change nothing.
  claim every id, call in old @calls { @calls.get(id) == some(call) }
  claim if records.all(record => (old @calls).has(record.id)) {
    succeeds and identical(self, old self)
  }

  // No record is dropped, and no call is made up.
  claim if succeeds {
    every record in records { @calls.has(record.id) }
  }

  claim every id, call in @calls {
    (old @calls).has(id) or any record in records {
      record.id == id and call == tariff.rate(record.started_at, record.duration_seconds)
    }
  }

  if records.all(record => @calls.has(record.id)) { return }
  for record in records {
    if @calls.has(record.id) { continue }
    @calls[record.id] = tariff.rate(record.started_at, record.duration_seconds)
  }

  @totals = add_up(@calls, @totals?.rounding else tariff.terms.rounding)
}

// Rates every call again, and takes the tariff's rounding rule.
pub fn Statement.rerate(edit self, tariff: Tariff) {
  claim if succeeds { @adds_up() }
  claim if succeeds and @totals is some(totals) { totals.rounding == tariff.terms.rounding }

  // It has the same calls, and what each costs owes nothing to how it was rated before.
  claim @calls.size == (old @calls).size
  claim every id, call in old @calls {
    @calls.get(id) == some(tariff.rate(call.started_at, call.duration_seconds))
  }

  for _, edit call in @calls { call = tariff.rate(call.started_at, call.duration_seconds) }
  @totals = add_up(@calls, tariff.terms.rounding)
}
