// Places a call on an account's clock and calendar, through midnights and clock changes.
import time { YearMonth }
import tzdata
import zone { Zone }
import ./rating { CallSeconds, Timeline }
import ./windows { Band, Stretch, Window, seconds_per_day }

// This keeps a whole call well inside the years that zones and dates cover.
const start_of_9000 = 221_845_392_000
pub type CallStart = Moment where 0 <= it.seconds() < start_of_9000, "must be in 1970 to 8999"

// Only for a name that was checked when its account was added or corrected.
pub fn zone_named(name: Str) -> Zone { tzdata.load(name) else panic("an account's zone is known") }

pub fn period_of(local: Zone, start: CallStart) -> YearMonth {
  spec day = time.date(start + 1s * local.offset_at(start).seconds)
  claim result.year == day.year and result.month == day.month

  local.to_local(start).date.year_month()
}

// The second of the day that the zone's clocks show at the Unix time `at`.
pub spec fn clock_at(local: Zone, at: Int) -> Int {
  claim 0 <= result < 86_400

  if not (0 <= at < start_of_9000 + 604_800) { return 0 }
  (at + local.offset_at(Moment.from_seconds(at)).seconds).floor_mod(86_400)
}

// Counts the seconds from the Unix time `start` at which the clock is in `band`, one at a time.
pub spec fn seconds_on_clock(
  peaks: [Window],
  local: Zone,
  start: Int,
  seconds: Int,
  band: Band,
) -> Int {
  decreases seconds

  if seconds <= 0 { return 0 }
  seconds_on_clock(peaks, local, start, seconds - 1, band)
    + Int(windows.band_at(peaks, clock_at(local, start + seconds - 1)) == band)
}

// A fraction of a second in `start` is dropped.
pub fn timeline(local: Zone, start: CallStart, seconds: CallSeconds) -> Timeline {
  claim terminates
  claim never panics
  claim result.seconds == seconds and result.stretches.sum(stretch => stretch.seconds) == seconds

  // Each of the call's seconds is where the clock was then, and so is the start of a call of none.
  claim every n in 0..max(seconds, 1) {
    windows.second_at(result.stretches, n) == clock_at(local, start.seconds() + n)
  }

  var stretches = List<Stretch>(), done = 0
  loop {
    decreases seconds - done
    invariant stretches.sum(stretch => stretch.seconds) == done
    invariant every n in 0..done {
      windows.second_at(stretches, n) == clock_at(local, start.seconds() + n)
    }

    stretch = steady_stretch(local, start.seconds() + done, seconds - done)
    stretches.push(stretch)
    done += stretch.seconds
    if done == seconds { return Timeline { seconds, stretches } }
  }
}

// Returns as much of the `left` seconds from the Unix time `at` as comes before the next midnight
// or clock change.
fn steady_stretch(local: Zone, at: Int, left: CallSeconds) -> Stretch {
  proved require 0 <= at and at + max(left, 1) <= start_of_9000 + 604_800
  claim min(left, 1) <= result.seconds <= left
  claim every later in at..at + max(result.seconds, 1) {
    clock_at(local, later) == result.from + later - at
  }

  moment = Moment.from_seconds(at)
  from = (at + local.offset_at(moment).seconds).floor_mod(seconds_per_day)
  var seconds = min(left, seconds_per_day - from)
  if local.next_change(moment) is some(change) {
    seconds = min(seconds, (change - moment).micros().ceil_div(1_000_000))
  }

  Stretch { from, seconds }
}

// ## Lemmas
// Counting a call's seconds stretch by stretch comes to the same as counting them on the clock.
pub proof fn stretches_count_as_clock(
  peaks: [Window],
  local: Zone,
  start: Int,
  call: [Stretch],
  band: Band,
) {
  spec seconds = call.sum(stretch => stretch.seconds)

  require every n in 0..seconds { windows.second_at(call, n) == clock_at(local, start + n) }

  claim windows.seconds_spent(peaks, call, band)
    == seconds_on_clock(peaks, local, start, seconds, band)

  last = call.last() else return
  earlier = call[..call.size - 1]
  elapsed = earlier.sum(stretch => stretch.seconds)
  stretches_count_as_clock(peaks, local, start, earlier, band)
  stretch_counts_as_clock(peaks, local, start, elapsed, last.from, last.seconds, band)
}

proof fn stretch_counts_as_clock(
  peaks: [Window],
  local: Zone,
  start: Int,
  elapsed: Int,
  from: Int,
  seconds: Int,
  band: Band,
) {
  require elapsed >= 0 and from >= 0 and 0 <= seconds <= 86_400 - from
  require every n in elapsed..elapsed + seconds { clock_at(local, start + n) == from + n - elapsed }
  decreases seconds
  claim seconds_on_clock(peaks, local, start, elapsed + seconds, band)
    == seconds_on_clock(peaks, local, start, elapsed, band)
      + windows.count_seconds(peaks, from, from + seconds, band)

  if seconds > 0 {
    stretch_counts_as_clock(peaks, local, start, elapsed, from, seconds - 1, band)
  }
}
