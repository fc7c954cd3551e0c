// Places a call on an account's clock and calendar, through midnights and clock changes.
import time { YearMonth }
import tzdata
import zone { Zone }
import ./rating { CallSeconds, Timeline }
import ./windows { Stretch, seconds_per_day }

// This keeps a whole call well inside the years that zones and dates cover.
const start_of_9000 = 221_845_392_000
pub type CallStart = Moment where 0 <= it.seconds() < start_of_9000, "must be in 1970 to 8999"

// Only for a name that was checked when its account was added.
pub fn zone_named(name: Str) -> Zone { tzdata.load(name) else panic("an account's zone is known") }

pub fn period_of(local: Zone, start: CallStart) -> YearMonth {
  local.to_local(start).date.year_month()
}

// A fraction of a second in `start` is dropped.
pub fn timeline(local: Zone, start: CallStart, seconds: CallSeconds) -> Timeline {
  claim result.seconds == seconds and result.stretches.sum(stretch => stretch.seconds) == seconds

  var stretches = List<Stretch>(), done = 0
  loop {
    stretch = steady_stretch(local, start.seconds() + done, seconds - done)
    stretches.push(stretch)
    done += stretch.seconds
    if done == seconds { return Timeline { seconds, stretches } }
  }
}

// Returns as much of the `left` seconds from the Unix time `at` as comes before the next midnight
// or clock change.
fn steady_stretch(local: Zone, at: Int, left: CallSeconds) -> Stretch {
  claim result.seconds <= left

  moment = Moment.from_seconds(at)
  from = (at + local.offset_at(moment).seconds).floor_mod(seconds_per_day)
  var seconds = min(left, seconds_per_day - from)
  if local.next_change(moment) is some(change) { seconds = min(seconds, change.seconds() - at) }
  Stretch { from, seconds }
}
