fn flat_tariff(price: PricePerMinute, rounding: Rounding) -> Tariff {
  terms = Terms {
    peak_price: price,
    off_peak_price: price,
    peak_windows: [],
    minimum_seconds: 0,
    increment_seconds: 1,
    rounding,
  }

  Tariff { terms, local: Zone.new_utc() }
}

fn record(id: Id, duration_seconds: CallSeconds) -> Record {
  Record { id, account_id: "acme", started_at: Moment.epoch(), duration_seconds }
}

test "the total is rounded, and not each call" {
  var statement = Statement {}
  statement.post(flat_tariff(0.01, :up), [record("a", 40), record("b", 40), record("c", 40)])
  expect statement.adds_up() and statement.totals?.amount_due == some(0.02)
}

test "a repeated id changes nothing, even under other terms" {
  var statement = Statement {}
  statement.post(flat_tariff(0.01, :up), [record("a", 30), record("a", 600)])
  before = copy statement
  statement.post(flat_tariff(5, :down), [record("a", 900)])
  expect statement == before and statement.totals?.amount_due == some(0.01)
}

test "a later call has the new prices, and the statement keeps its rounding rule" {
  var statement = Statement {}
  statement.post(flat_tariff(0.01, :up), [record("a", 1)])
  statement.post(flat_tariff(0.10, :down), [record("b", 60)])
  expect statement.totals?.amount_due == some(0.11)
}

test "a total that can't be held is refused" {
  var statement = Statement {}
  records = List.filled_by(16_000, n => record("{n}", 604_800))
  expect statement.post(flat_tariff(1000, :up), records) fails error.Error { status: 409, .. }
}
