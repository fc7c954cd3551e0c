// Peak windows on a 24-hour clock, and splitting a call where it crosses their edges.
import json { Json }
import time { TimeOfDay }

pub const seconds_per_day = 86_400
pub type SecondOfDay = Int where 0 <= it < seconds_per_day

pub type Band = peak | off_peak
pub Band is Json

type Edge = TimeOfDay where it.ms == 0, "must be a whole second"

// It includes `from` and not `until`, and runs across midnight if `until` is the earlier.
pub data Window { from: Edge, until: Edge }
  where from != until, "must start and end at different times"

pub Window is Json

// Part of a call during which the clock ran steadily, within one day.
pub data Stretch { from: SecondOfDay, seconds: Int } where 0 <= seconds <= seconds_per_day - from

// What the clock showed in a call's second `n`, counting from 0.
pub spec fn second_at(call: [Stretch], n: Int) -> Int {
  last = call.last() else return 0
  earlier = call[..call.size - 1]
  elapsed = earlier.sum(stretch => stretch.seconds)
  if n < elapsed { second_at(earlier, n) } else { last.from + n - elapsed }
}

pub data Piece { band: Band, seconds: Size }
pub Piece is Json

fn second_of(edge: Edge) -> SecondOfDay {
  claim (result / 3600, result / 60 % 60, result % 60) == (edge.hour, edge.minute, edge.second)

  edge.hour * 3600 + edge.minute * 60 + edge.second
}

fn Window.has(self, second: SecondOfDay) -> Bool {
  // Going forward from the window's start, the clock reaches `second` before the window's end.
  claim result
    == (seconds_ahead(second_of(@from), second)
      < seconds_ahead(second_of(@from), second_of(@until)))

  (from, until) = (second_of(@from), second_of(@until))
  if from <= until { from <= second < until } else { second >= from or second < until }
}

spec fn seconds_ahead(from: Int, to: Int) -> Int { (to - from).floor_mod(86_400) }

pub fn band_at(peaks: [Window], second: SecondOfDay) -> Band {
  claim (result == :peak) == any window in peaks { window.has(second) }

  if peaks.any(window => window.has(second)) { :peak } else { :off_peak }
}

// Returns the first window edge after `second`, or the end of the day.
fn next_edge(peaks: [Window], second: SecondOfDay) -> Int {
  claim second < result <= seconds_per_day
  claim every later in second..result { band_at(peaks, later) == band_at(peaks, second) }

  var next = seconds_per_day
  for window in peaks {
    (from, until) = (second_of(window.from), second_of(window.until))
    if second < from < next { next = from }
    if second < until < next { next = until }
  }

  next
}

pub spec fn seconds_in(pieces: [Piece], band: Band) -> Int {
  pieces.sum(piece => if piece.band == band { piece.seconds } else { 0 })
}

// Counts the seconds of a stretch that are in `band`, one at a time.
pub spec fn count_seconds(peaks: [Window], from: Int, until: Int, band: Band) -> Int {
  decreases until - from

  if until <= from or not (0 < until <= 86_400) { return 0 }
  count_seconds(peaks, from, until - 1, band) + Int(band_at(peaks, until - 1) == band)
}

pub spec fn seconds_spent(peaks: [Window], call: [Stretch], band: Band) -> Int {
  call.sum(stretch => count_seconds(peaks, stretch.from, stretch.from + stretch.seconds, band))
}

// A run of seconds that are all in one band counts wholly for that band.
proof fn count_run(peaks: [Window], from: Int, at: SecondOfDay, next: Int) {
  require from <= at <= next <= 86_400
  require every second in at..next { band_at(peaks, second) == band_at(peaks, at) }
  decreases next - at
  claim every band: Band {
    count_seconds(peaks, from, next, band)
      == count_seconds(peaks, from, at, band)
        + if band_at(peaks, at) == band { next - at } else { 0 }
  }

  if at < next { count_run(peaks, from, at, next - 1) }
}

// How many more seconds these pieces can safely take. It's far more than any call is billed.
spec fn room_for(pieces: [Piece]) -> Int {
  (1 << 32) - max(pieces.size, pieces.sum(piece => piece.seconds))
}

// Adds seconds to the end of a call. They only start a new piece if the band has changed.
pub fn extend(edit pieces: List<Piece>, band: Band, seconds: Size) {
  proved require 0 < seconds <= room_for(pieces)
  claim never panics
  claim pieces.size <= (old pieces).size + 1
  claim pieces.sum(piece => piece.seconds) == (old pieces).sum(piece => piece.seconds) + seconds
  claim every other: Band {
    seconds_in(pieces, other)
      == seconds_in(old pieces, other) + if other == band { seconds } else { 0 }
  }

  if pieces.last() is some(last) and last.band == band {
    pieces[pieces.size - 1].seconds += seconds
  } else {
    pieces.push(Piece { band, seconds })
  }
}

pub fn split(peaks: [Window], call: [Stretch]) -> List<Piece> {
  proved require call.sum(stretch => stretch.seconds) <= 1 << 32
  claim never panics
  claim result.size <= call.sum(stretch => stretch.seconds)
  claim result.sum(piece => piece.seconds) == call.sum(stretch => stretch.seconds)
  claim every band: Band { seconds_in(result, band) == seconds_spent(peaks, call, band) }

  var pieces = List<Piece>()
  for stretch in call { extend_by_stretch(edit pieces, peaks, stretch) }

  pieces
}

fn extend_by_stretch(edit pieces: List<Piece>, peaks: [Window], stretch: Stretch) {
  proved require stretch.seconds <= room_for(pieces)
  claim never panics
  claim pieces.size <= (old pieces).size + stretch.seconds
  claim pieces.sum(piece => piece.seconds)
    == (old pieces).sum(piece => piece.seconds) + stretch.seconds
  claim every band: Band {
    seconds_in(pieces, band)
      == seconds_in(old pieces, band)
        + count_seconds(peaks, stretch.from, stretch.from + stretch.seconds, band)
  }

  end = stretch.from + stretch.seconds
  var at: Int = stretch.from
  while at < end {
    next = min(next_edge(peaks, at), end)
    proof count_run(peaks, stretch.from, at, next)
    extend(edit pieces, band_at(peaks, at), next - at)
    at = next
  }
}
