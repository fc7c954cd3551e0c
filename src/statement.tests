fn flat_tariff(price: PricePerMinute, rounding: Rounding) -> Tariff {
  terms = Terms {
    peak_price: price,
    off_peak_price: price,
    peak_windows: [],
    minimum_seconds: 0,
    increment_seconds: 1,
    rounding,
  }

  Tariff { plan_id: "flat", terms, local: Zone.new_utc() }
}

fn record(duration_seconds: CallSeconds) -> Record {
  Record { id: "a", account_id: "acme", started_at: Moment.epoch(), duration_seconds }
}

// Posts a new call to the statement that has these totals.
fn add_call(edit totals: Totals?, tariff: Tariff, seconds: CallSeconds) {
  var entry = Entry { totals }
  entry.post(tariff, Rates {}, record(seconds))
  totals = entry.totals
}

test "the total is rounded, and not each call" {
  var totals: Totals? = none
  for _ in 0..3 { add_call(edit totals, flat_tariff(0.01, :up), 40) }
  expect totals?.amount_due == some(0.02)
}

test "a repeated id changes nothing, even under other terms" {
  var entry = Entry {}
  entry.post(flat_tariff(0.01, :up), Rates {}, record(30))
  before = copy entry
  entry.post(flat_tariff(5, :down), Rates {}, record(900))
  expect entry == before and entry.totals?.amount_due == some(0.01)
}

test "a later call has the new prices, and the statement keeps its rounding rule" {
  var totals: Totals? = none
  add_call(edit totals, flat_tariff(0.01, :up), 1)
  add_call(edit totals, flat_tariff(0.10, :down), 60)
  expect totals?.amount_due == some(0.11)
}

test "a total that can't be held is refused" {
  var totals: Totals? = none
  for _ in 0..15_250 { add_call(edit totals, flat_tariff(1000, :up), 604_800) }
  expect add_call(edit totals, flat_tariff(1000, :up), 604_800) fails error.Error {
    status: 409,
    ..,
  }
}
