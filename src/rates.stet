// Finds the destination of a call. A plan's destinations are also saved as a row for each prefix,
// so that rating reads the few that its calls match, however many the plan has.
import sql { Row }
import server/db { Tx }
import ./destinations { Destination }
import ./ids { Id }
import ./money { Fee, PricePerMinute }
import ./numbers { CalledNumber, Prefix }
import ./rating { Increment, Minimum, Terms }

// One prefix of a plan, and its destination's terms.
pub data Rate {
  plan_id: Text,
  prefix: Prefix,
  destination: Id,
  peak_price: PricePerMinute,
  off_peak_price: PricePerMinute,
  minimum_seconds: Minimum?,
  increment_seconds: Increment?,
  connection_fee: Fee,
}

pub Rate is Row

pub fn Rate.applied_to(self, own: Terms) -> Terms {
  Terms {
    ..own,
    peak_price: @peak_price,
    off_peak_price: @off_peak_price,
    minimum_seconds: @minimum_seconds else own.minimum_seconds,
    increment_seconds: @increment_seconds else own.increment_seconds,
  }
}

fn rates_of(plan_id: Str, listed: [Destination]) -> List<Rate> {
  // Each prefix has a rate, with its own destination's terms, and there are no others.
  claim every destination in listed {
    every prefix in destination.prefixes {
      any rate in result { rate.prefix == prefix and rate.is_for(plan_id, destination) }
    }
  }

  claim every rate in result {
    any destination in listed { rate.is_for(plan_id, destination) }
  }

  listed.flat_map(destination => destination.prefixes.map(prefix => Rate {
    plan_id,
    prefix,
    destination: destination.id,
    peak_price: destination.peak_price,
    off_peak_price: destination.off_peak_price,
    minimum_seconds: destination.minimum_seconds,
    increment_seconds: destination.increment_seconds,
    connection_fee: destination.connection_fee,
  }))
}

spec fn Rate.is_for(self, plan_id: Str, destination: Destination) -> Bool {
  @plan_id == plan_id
    and destination.prefixes.has(@prefix)
    and @destination == destination.id
    and @peak_price == destination.peak_price
    and @off_peak_price == destination.off_peak_price
    and @minimum_seconds == destination.minimum_seconds
    and @increment_seconds == destination.increment_seconds
    and @connection_fee == destination.connection_fee
}

// Replaces a plan's rates. saved_plans.stet does that whenever it saves other destinations.
pub fn save(edit tx: Tx, plan_id: Str, listed: [Destination]) {
  tx.execute("delete from rate where plan_id = {plan_id}")
  _ = tx.insert_all_into("rate", rates_of(plan_id, listed))
}

pub data Rates { by_plan: Map<Text, List<Rate>> = Map() }

// Loads each rate that matches one of these calls, which are each a plan's id and a number.
pub fn load(edit tx: Tx, calls: [(Text, CalledNumber)]) -> Rates {
  if calls.is_empty() { return Rates {} }
  plan_ids = calls.map(call => copy call.0)
  called = calls.map(call => copy call.1)

  // A prefix has up to 21 characters, counting its +.
  found = tx.all<Rate>("""
    select * from rate where (plan_id, prefix) in (
      select asked.plan_id, left(number, size)
      from unnest({plan_ids}::text[], {called}::text[]) as asked (plan_id, number)
      join generate_series(1, 21) as size on size <= length(number))
    """)
  Rates { by_plan: found.group_by(rate => copy rate.plan_id) }
}

// Returns none if the call has no destination. It has to be one of those that were loaded.
pub fn Rates.for_call(self, plan_id: Str, number: CalledNumber?) -> Rate? {
  claim result
    == if number is some(called) {
      longest_match(@by_plan.get(plan_id) else [], called)
    } else {
      none
    }

  longest_match(try @by_plan.get(plan_id), try number)
}

fn longest_match(candidates: [Rate], number: Str) -> Rate? {
  claim (result is none) == every rate in candidates { not number.starts_with(rate.prefix) }
  claim if result is some(chosen) {
    candidates.has(chosen) and number.starts_with(chosen.prefix) and every rate in candidates {
      if number.starts_with(rate.prefix) { rate.prefix.size <= chosen.prefix.size }
    }
  }

  candidates.filter(rate => number.starts_with(rate.prefix)).max_by(rate => rate.prefix.size)
}

// No call's price depends on the order of its plan's rates, or on those that don't match it.
pub proof fn only_the_matches_count(saved: [Rate], loaded: [Rate], number: Str) {
  require every one in saved {
    every other in saved {
      if one.prefix == other.prefix { one == other }
    }
  }

  require every rate in loaded { saved.has(rate) }
  require every rate in saved {
    if number.starts_with(rate.prefix) { loaded.has(rate) }
  }

  claim longest_match(loaded, number) == longest_match(saved, number)
}
