import json
import time { TimeOfDay }
import ./money { PricePerMinute }
import ./rating { Terms }
import ./windows { Band, Piece, Window }

fn at(text: Str) -> CallStart { time.parse(text) else panic("that's a time") }

fn pieces_in_berlin(window: Str, start: Str, seconds: CallSeconds) -> Text {
  call = timeline(zone_named("Europe/Berlin"), at(start), seconds)
  windows.split([json.decode<Window>(window)], call.stretches)
    .map(piece => "{piece.seconds / 60} {piece.band.name}")
    .join(", ")
}

test "a night is an hour shorter when the clocks go forward, and longer when they go back" {
  night = `{"from":"22:00","until":"06:00"}`
  expect pieces_in_berlin(night, "2027-03-27T21:00:00+01:00", 10 * 3600)
    == "60 off_peak, 420 peak, 120 off_peak"
  expect pieces_in_berlin(night, "2027-10-30T21:00:00+02:00", 11 * 3600)
    == "60 off_peak, 540 peak, 60 off_peak"
}

test "an edge in a skipped hour is crossed at the jump, and one in a repeated hour twice" {
  window = `{"from":"02:30","until":"06:00"}`
  expect pieces_in_berlin(window, "2027-03-28T01:50:00+01:00", 1200) == "10 off_peak, 10 peak"
  expect pieces_in_berlin(window, "2027-10-31T02:00:00+02:00", 7200)
    == "30 off_peak, 30 peak, 30 off_peak, 30 peak"
}

test "a call's period is the month of its start on the local calendar" {
  start = at("2027-01-31T23:30:00Z")
  expect "{period_of(zone_named("UTC"), start)}" == "2027-01"
  expect "{period_of(zone_named("Europe/Berlin"), start)}" == "2027-02"
}

test "the longest call fits at both ends of the calendar" {
  local = zone_named(each("Pacific/Kiritimati", "America/Adak", "Africa/Monrovia"))
  start = at(each("1970-01-01T00:00:00Z", "8999-12-31T23:59:59.999Z"))
  expect timeline(local, start, 604_800).stretches.size == 8
}

// ## A slow model
// It's written from the spec's words, and looks at the clock once for each second.

fn model_band(peaks: [Window], clock: TimeOfDay) -> Band {
  for window in peaks {
    crosses_midnight = window.until < window.from
    if crosses_midnight and not (window.until <= clock < window.from) { return :peak }
    if window.from <= clock < window.until { return :peak }
  }

  :off_peak
}

fn model_rating(terms: Terms, local: Zone, start: Moment, duration: Int) -> rating.Rating {
  var billed = 0
  while billed < duration { billed += terms.increment_seconds }
  if billed < terms.minimum_seconds { billed = terms.minimum_seconds }

  var bands = List<Band>(), charge = 0
  for second in 0..billed {
    moment = start + 1s * min(second, max(duration - 1, 0))
    band = model_band(terms.peak_windows, local.to_local(moment).time)
    charge += if band == :peak { terms.peak_price.units } else { terms.off_peak_price.units }
    bands.push(band)
  }

  var pieces = List<Piece>()
  for run in bands.chunks_by(band => band) {
    pieces.push(Piece { band: run[0], seconds: run.size })
  }

  rating.Rating { billed_seconds: billed, pieces, charge }
}

// Midnights and clock changes, including one of half an hour and one that skipped a whole day.
table Occasion | zone_name: Str        | moment: Str {
  midnight     | "UTC"                 | "2027-02-01T00:00:00Z"
  odd_offset   | "Asia/Kathmandu"      | "2027-01-31T18:15:00Z"
  forward      | "Europe/Berlin"       | "2027-03-28T01:00:00Z"
  back         | "America/Santiago"    | "2027-04-04T03:00:00Z"
  half_hour    | "Australia/Lord_Howe" | "2027-04-03T15:00:00Z"
  skipped_day  | "Pacific/Apia"        | "2011-12-30T10:00:00Z"
}

// These are small, so that calls and windows gather round the occasion and often meet.
type Nearby = Int where -4000 <= it <= 4000
type Short = Int where 0 <= it <= 8000
type Step = Int where 1 <= it <= 90

test "ratings match the model" (
  occasion: Occasion,
  edges: [(Nearby, Nearby); 3],
  lead: Nearby,
  duration: Short,
  steps: (Step, Step),
  prices: (PricePerMinute, PricePerMinute),
) {
  (local, moment) = (zone_named(occasion.zone_name), at(occasion.moment))
  clock = local.to_local(moment).time
  terms = Terms {
    peak_price: prices.0,
    off_peak_price: prices.1,
    peak_windows: edges
      .filter(edge => edge.0 != edge.1)
      .map(edge => Window { from: clock.plus(1s * edge.0), until: clock.plus(1s * edge.1) }),
    minimum_seconds: steps.0 - 1,
    increment_seconds: steps.1,
    rounding: :half_up,
  }

  start = moment - 1s * lead
  expect rating.rate(terms, timeline(local, start, duration))
    == model_rating(terms, local, start, duration)
}
