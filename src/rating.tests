fn night_plan(minimum_seconds: Minimum, increment_seconds: Increment) -> Terms {
  Terms {
    peak_price: 0.12,
    off_peak_price: 0.06,
    peak_windows: [json.decode<Window>(`{"from":"22:00","until":"06:00"}`)],
    minimum_seconds,
    increment_seconds,
    rounding: :half_up,
  }
}

// Rates a call that starts this many seconds before the peak does.
fn before_peak(terms: Terms, lead: Int, seconds: CallSeconds) -> Text {
  stretch = Stretch { from: 22 * 3600 - lead, seconds }
  rating = rate(terms, Timeline { seconds, stretches: [stretch] })
  pieces = rating.pieces.map(piece => "{piece.seconds} {piece.band.name}").join(", ")
  "{pieces}: {money.approximate(rating.charge)}"
}

test "a duration is rounded up to the increment, and then raised to the minimum" {
  expect [0, 1, 60, 61, 90, 91].map(n => billed_seconds(n, 60, 30)) == [60, 60, 60, 90, 90, 120]
  expect [0, 30, 31, 45, 61].map(n => billed_seconds(n, 45, 30)) == [45, 45, 60, 60, 90]
  expect [0, 1].map(n => billed_seconds(n, 0, 30)) == [0, 30]
}

test "the seconds that rounding adds go in the last piece" {
  plan = night_plan(60, 30)
  expect before_peak(plan, 40, 70) == "40 off_peak, 50 peak: 0.140000"
  expect before_peak(plan, 10, 11) == "10 off_peak, 50 peak: 0.110000"
}

test "a call that ends as the peak starts pays no peak price" {
  expect before_peak(night_plan(60, 30), 10, 10) == "60 off_peak: 0.060000"
}

test "a call of no seconds is billed the minimum at the price when it started" {
  expect before_peak(night_plan(60, 30), 1, 0) == "60 off_peak: 0.060000"
  expect before_peak(night_plan(60, 30), 0, 0) == "60 peak: 0.120000"
  expect before_peak(night_plan(0, 30), 0, 0) == ": 0.000000"
}
