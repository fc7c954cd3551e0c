// What one call costs under a plan's terms.
import json { Json }
import ./money { PricePerMinute, Rounding, Ticks }
import ./windows { Band, Piece, Stretch, Window, seconds_in, seconds_per_day, seconds_spent }

pub type CallSeconds = Int where 0 <= it <= 7 * seconds_per_day
pub type Minimum = Int where 0 <= it <= seconds_per_day
pub type Increment = Int where 1 <= it <= seconds_per_day
pub type PeakWindows = List<Window> where it.size <= 12, "can have at most 12 windows"

// A plan's own terms, which are all but its destinations.
pub data Terms {
  peak_price: PricePerMinute,
  off_peak_price: PricePerMinute,
  peak_windows: PeakWindows,  // Any other time is off-peak.
  minimum_seconds: Minimum,
  increment_seconds: Increment,
  rounding: Rounding,
}

pub Terms is Json { is_saved = true }

// Where a call's seconds fell on the clock. A call of no seconds has one empty stretch.
pub data Timeline { seconds: CallSeconds, stretches: List<Stretch> }
  where not stretches.is_empty() and stretches.sum(stretch => stretch.seconds) == seconds,
    seconds == 0 or stretches[stretches.size - 1].seconds > 0

pub data Rating { billed_seconds: Int, pieces: List<Piece>, charge: Ticks }

fn billed_seconds(duration: CallSeconds, minimum: Minimum, increment: Increment) -> Int {
  claim result >= duration and result >= minimum
  claim result == minimum or (result % increment == 0 and result - duration < increment)
  claim result >= duration.ceil_div(increment) * increment

  max(duration.round_up(increment), minimum)
}

// The band of the call's last second, or of its start if it has no seconds.
fn closing_band(peaks: [Window], call: Timeline) -> Band {
  spec final_second = windows.second_at(call.stretches, max(call.seconds - 1, 0))
  claim 0 <= final_second < 86_400 and result == windows.band_at(peaks, final_second)

  last = call.stretches[call.stretches.size - 1]
  windows.band_at(peaks, last.from + max(last.seconds - 1, 0))
}

fn total_seconds(pieces: [Piece], band: Band) -> Int {
  proved require pieces.sum(piece => piece.seconds) <= 1 << 32
  claim never panics
  claim result == seconds_in(pieces, band)
  claim 0 <= result <= pieces.sum(piece => piece.seconds)

  pieces.sum(piece => if piece.band == band { piece.seconds } else { 0 })
}

pub fn rate(terms: Terms, call: Timeline) -> Rating {
  claim never panics
  claim result.billed_seconds
    == billed_seconds(call.seconds, terms.minimum_seconds, terms.increment_seconds)
  claim result.pieces.sum(piece => piece.seconds) == result.billed_seconds

  // Each band is billed for the time spent in it, and the one that ends the call for the rest.
  claim every band: Band {
    seconds_in(result.pieces, band)
      == seconds_spent(terms.peak_windows, call.stretches, band)
        + if band == closing_band(terms.peak_windows, call) {
          result.billed_seconds - call.seconds
        } else {
          0
        }
  }

  claim result.charge
    == terms.peak_price.units * seconds_in(result.pieces, :peak)
      + terms.off_peak_price.units * seconds_in(result.pieces, :off_peak)

  // No call costs more than it would all at the dearer price, or less than all at the cheaper.
  claim result.charge
    <= max(terms.peak_price.units, terms.off_peak_price.units) * result.billed_seconds
  claim result.charge
    >= min(terms.peak_price.units, terms.off_peak_price.units) * result.billed_seconds

  billed = billed_seconds(call.seconds, terms.minimum_seconds, terms.increment_seconds)
  var pieces = windows.split(terms.peak_windows, call.stretches)
  if billed > call.seconds {
    windows.extend(edit pieces, closing_band(terms.peak_windows, call), billed - call.seconds)
  }

  charge = terms.peak_price.units * total_seconds(pieces, :peak)
    + terms.off_peak_price.units * total_seconds(pieces, :off_peak)
  proof charge_is_between(pieces, terms.peak_price.units, terms.off_peak_price.units)
  Rating { billed_seconds: billed, pieces, charge }
}

proof fn charge_is_between(pieces: [Piece], peak_price: Int, off_peak_price: Int) {
  spec seconds = pieces.sum(piece => piece.seconds)
  spec charge =
    peak_price * seconds_in(pieces, :peak) + off_peak_price * seconds_in(pieces, :off_peak)
  claim min(peak_price, off_peak_price) * seconds
    <= charge
    <= max(peak_price, off_peak_price) * seconds

  prove seconds_in(pieces, :peak) + seconds_in(pieces, :off_peak) == seconds
}
