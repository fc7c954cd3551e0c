// A statement is one account's rated calls in one billing period, and their total. These are plain
// functions on plain values. The ledger loads and saves them.
import error
import json { Json }
import maps
import sql { Row }
import time { YearMonth }
import zone { Zone }
import ./ids { Id }
import ./local_time { CallStart }
import ./money { Cents, Fee, PricePerMinute, Rounding, Ticks }
import ./numbers { CalledNumber }
import ./rates { Rates }
import ./rating { CallSeconds, Terms }
import ./windows { Band, Piece }

pub data StatementKey { period: YearMonth, account_id: Id }
pub StatementKey is Json { is_saved = true }
pub StatementKey is Row

// A call detail record, as it's posted.
pub data Record {
  id: Id,
  account_id: Id,
  called_number: CalledNumber? = none,
  started_at: CallStart,
  duration_seconds: CallSeconds,
}

pub Record is Json
pub Record is Row

// What an account's calls are rated by.
pub data Tariff { plan_id: Text, terms: Terms, local: Zone }

pub data RatedCall {
  called_number: CalledNumber?,
  destination: Id?,
  started_at: CallStart,
  duration_seconds: CallSeconds,
  billed_seconds: Int,
  pieces: json.AsText<List<Piece>>,
  peak_price: PricePerMinute,
  off_peak_price: PricePerMinute,
  connection_fee: Fee,  // what it paid, which is part of its charge
  charge_ticks: Ticks,
}

pub RatedCall is Row

pub fn RatedCall.is_consistent(self) -> Bool {
  @pieces.value.sum(piece => piece.seconds) == @billed_seconds
}

pub data Totals {
  calls: Int,
  billed_seconds: Int,
  total_ticks: Ticks,
  rounding: Rounding,
  amount_due: Cents,
}

pub Totals is Row

pub fn Totals.is_consistent(self) -> Bool { @amount_due == money.to_cents(@total_ticks, @rounding) }

// Rates a call's time by these terms, as if it had no number.
fn rate_time(
  terms: Terms,
  local: Zone,
  started_at: CallStart,
  duration_seconds: CallSeconds,
) -> RatedCall {
  claim terminates
  claim never panics
  claim result.called_number is none and result.destination is none and result.connection_fee == 0
  claim result.started_at == started_at and result.duration_seconds == duration_seconds
  spec expected = rating.rate(terms, local_time.timeline(local, started_at, duration_seconds))
  claim result.billed_seconds == expected.billed_seconds and result.pieces.value == expected.pieces
  claim result.billed_seconds >= max(duration_seconds, terms.minimum_seconds)
  claim result.pieces.value.sum(piece => piece.seconds) == result.billed_seconds
  claim result.peak_price == terms.peak_price and result.off_peak_price == terms.off_peak_price
  claim result.charge_ticks
    == result.peak_price.units * windows.seconds_in(result.pieces.value, :peak)
      + result.off_peak_price.units * windows.seconds_in(result.pieces.value, :off_peak)

  // Each second is billed in the band that the account's clock was in, and those that rounding adds
  // in the band of the last.
  spec start = started_at.seconds()
  spec last_second = local_time.clock_at(local, start + max(duration_seconds - 1, 0))
  claim every band: Band {
    windows.seconds_in(result.pieces.value, band)
      == local_time.seconds_on_clock(terms.peak_windows, local, start, duration_seconds, band)
        + if band == windows.band_at(terms.peak_windows, last_second) {
          result.billed_seconds - duration_seconds
        } else {
          0
        }
  }

  call = local_time.timeline(local, started_at, duration_seconds)
  proof local_time.stretches_count_as_clock(terms.peak_windows, local, start, call.stretches, :peak)
  proof local_time.stretches_count_as_clock(
    terms.peak_windows, local, start, call.stretches, :off_peak,
  )
  rated = rating.rate(terms, call)
  RatedCall {
    called_number: none,
    destination: none,
    started_at,
    duration_seconds,
    billed_seconds: rated.billed_seconds,
    pieces: json.AsText(rated.pieces),
    peak_price: terms.peak_price,
    off_peak_price: terms.off_peak_price,
    connection_fee: 0,
    charge_ticks: rated.charge,
  }
}

fn Tariff.rate(
  self,
  matching: Rates,
  called_number: CalledNumber?,
  started_at: CallStart,
  duration_seconds: CallSeconds,
) -> RatedCall {
  claim terminates
  claim never panics
  claim result.called_number == called_number
  claim result.started_at == started_at and result.duration_seconds == duration_seconds

  // A call with no destination costs just what it would if the plan had none.
  spec matched = matching.for_call(@plan_id, called_number)
  claim if matched is none {
    RatedCall { ..result, called_number: none }
      == rate_time(@terms, @local, started_at, duration_seconds)
  }

  // Any other is rated by its destination's terms at the plan's windows, and pays the fee once.
  claim if matched is some(rate) {
    terms = Terms {
      peak_price: rate.peak_price,
      off_peak_price: rate.off_peak_price,
      peak_windows: @terms.peak_windows,
      minimum_seconds: rate.minimum_seconds else @terms.minimum_seconds,
      increment_seconds: rate.increment_seconds else @terms.increment_seconds,
      rounding: @terms.rounding,
    }

    expected = rate_time(terms, @local, started_at, duration_seconds)
    result.destination == some(rate.destination)
      and result.billed_seconds == expected.billed_seconds
      and result.pieces == expected.pieces
      and result.peak_price == rate.peak_price
      and result.off_peak_price == rate.off_peak_price
      and result.connection_fee.units
        == (if duration_seconds > 0 { rate.connection_fee.units } else { 0 })
      and result.charge_ticks == expected.charge_ticks + 60 * result.connection_fee.units
  }

  // Whatever it matched, a call's charge follows from the figures that it shows.
  claim result.pieces.value.sum(piece => piece.seconds) == result.billed_seconds
  claim result.charge_ticks
    == result.peak_price.units * windows.seconds_in(result.pieces.value, :peak)
      + result.off_peak_price.units * windows.seconds_in(result.pieces.value, :off_peak)
      + 60 * result.connection_fee.units

  found = matching.for_call(@plan_id, called_number) else return RatedCall {
    ..rate_time(@terms, @local, started_at, duration_seconds),
    called_number,
  }

  timed = rate_time(found.applied_to(@terms), @local, started_at, duration_seconds)
  connection_fee: Fee = if duration_seconds == 0 { 0 } else { found.connection_fee }
  RatedCall {
    ..timed,
    called_number,
    destination: found.destination,
    connection_fee,
    charge_ticks: timed.charge_ticks + money.fee_ticks(connection_fee),
  }
}

// A statement's totals, and one of its calls. A statement can have too many calls to load, so it's
// changed an entry at a time. It has no totals until it has a call.
pub data Entry { totals: Totals? = none, call: RatedCall? = none }

// The totals are the sums over this call and `others`, which are the rest of the statement's.
spec fn Entry.adds_up_with(self, others: Map<Text, RatedCall>) -> Bool {
  totals = @totals else return @call is none and others.is_empty()
  totals.total_ticks == maps.sum(others, call => call.charge_ticks) + (@call?.charge_ticks else 0)
    and totals.billed_seconds
      == maps.sum(others, call => call.billed_seconds) + (@call?.billed_seconds else 0)
    and totals.calls == others.size + Int(@call is not none)
    and totals.amount_due == money.to_cents(totals.total_ticks, totals.rounding)
}

// The total can hold this call in place of the entry's own. The limit is about 153 billion.
spec fn Entry.has_room_for(self, call: RatedCall) -> Bool {
  (@totals?.total_ticks else 0) - (@call?.charge_ticks else 0) + call.charge_ticks < 1 << 63
}

// Adds the entry's call or replaces it, and moves the totals by the difference.
fn Entry.put(edit self, call: RatedCall, rounding: Rounding) {
  claim every others: Map<Text, RatedCall> {
    if (old self).adds_up_with(others) { @adds_up_with(others) }
  }

  claim if succeeds { @call == some(call) and @totals?.rounding == some(rounding) }
  claim fails == not (old self).has_room_for(call)
  claim if fails { identical(self, old self) }

  other_ticks = (@totals?.total_ticks else 0) - (@call?.charge_ticks else 0)
  other_seconds = (@totals?.billed_seconds else 0) - (@call?.billed_seconds else 0)
  other_calls = (@totals?.calls else 0) - Int(@call is not none)
  total_ticks = other_ticks.checked_add(call.charge_ticks)
    else fail error.conflict("an account's total would be too large", code: "total_too_large")

  @totals = Totals {
    calls: other_calls + 1,
    billed_seconds: other_seconds + call.billed_seconds,
    total_ticks,
    rounding,
    amount_due: money.to_cents(total_ticks, rounding),
  }

  @call = call
}

// Rates the record, unless it's rated already. The rounding rule is fixed by the first call.
pub fn Entry.post(edit self, tariff: Tariff, matching: Rates, record: Record) {
  claim every others: Map<Text, RatedCall> {
    if (old self).adds_up_with(others) { @adds_up_with(others) }
  }

  claim if (old @call) is not none { succeeds and identical(self, old self) }

  // A new call is only refused if the total can't hold it, and then nothing changes.
  spec expected =
    tariff.rate(matching, record.called_number, record.started_at, record.duration_seconds)
  claim if (old @call) is none { succeeds == (old self).has_room_for(expected) }
  claim if fails { identical(self, old self) }
  claim if (old @call) is none and succeeds { @call == some(expected) }

  // A statement keeps its rounding rule, and a new one takes the plan's.
  claim if (old @totals) is some(was) { @totals?.rounding == some(was.rounding) }
  claim if (old @totals) is none and (old @call) is none {
    succeeds and @totals?.rounding == some(tariff.terms.rounding)
  }

  if @call is not none { return }
  call = tariff.rate(matching, record.called_number, record.started_at, record.duration_seconds)
  @put(call, @totals?.rounding else tariff.terms.rounding)
}

// Rates the call again, and takes the tariff's rounding rule.
pub fn Entry.rerate(edit self, tariff: Tariff, matching: Rates) {
  claim every others: Map<Text, RatedCall> {
    if (old self).adds_up_with(others) { @adds_up_with(others) }
  }

  // What the call costs owes nothing to how it was rated before.
  claim if succeeds {
    (old @call) is some(was)
      and @call
        == some(tariff.rate(matching, was.called_number, was.started_at, was.duration_seconds))
      and @totals?.rounding == some(tariff.terms.rounding)
  }

  claim if (old @call) is some(was) {
    succeeds == (old self).has_room_for(
      tariff.rate(matching, was.called_number, was.started_at, was.duration_seconds)
    )
  }

  earlier = @call else panic("a rated call is never deleted")
  @put(
    tariff.rate(matching, earlier.called_number, earlier.started_at, earlier.duration_seconds),
    tariff.terms.rounding,
  )
}
