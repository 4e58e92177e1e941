// Finds how much of a recent peak an earlier recording already had. The speed, or its tolerance,
// can bring an old vibration to a tone that it didn't fit then.
import ./analysis { Analysis }
import ./change
import ./lines { Line, total, within }
import ./matching { Band }
import ./movement { leeway, swing_step }
import ./shift { Shift }
import ./vibrations { Swing, Vibration }

// A swing throws nothing that shows beyond twice its depth and this many more side peaks.
const max_side_peaks = 8

// A swing that goes unnoticed makes no side peak as tall as this share of its source.
const unnoticed_share = 0.1

// `known` is the most that the peak's own tones had. Returns that, or more if other peaks may have
// become this one.
pub fn most_before(now: Vibration, known: F64, recent: Analysis, past: Analysis) -> F64 {
  claim result >= known or known.is_nan()

  // The search is slow, and only matters to a rise.
  if not change.may_be_a_rise(now, known) { return known }
  found = Arrival.of(now, recent, past).most_before()
  if found > known { found } else { known }
}

// A recent peak, and how the speed has changed since a past recording.
type Arrival {
  now: Vibration,
  extent: Band,
  shift: Shift,
  recent: read Analysis,
  past: read Analysis,
}

fn Arrival.of(now: Vibration, recent: Analysis, past: Analysis) -> Arrival {
  // The side peaks that were thrown beyond its band don't count toward a rise.
  lowest = max(now.extent.low, now.band.low + leeway(now.band.low, recent.tolerance))
  highest = min(now.extent.high, now.band.high - leeway(now.band.high, recent.tolerance))
  extent = Band { low: min(lowest, now.summit), high: max(highest, now.summit) }
  Arrival { now, extent, shift: Shift.shown(past, recent), recent, past }
}

fn Arrival.most_before(self) -> F64 {
  (place, origin) = (@shift.around(@extent), @shift.origin(@extent))
  carried = total(within(@past.lines, origin))
  stayed = @most_stayed(within(@past.lines, place).filter(it => not origin.has(it.frequency)))

  throw = 2 * @swing_reach() + max_side_peaks * swing_step(@recent.resolution)
  neighbors = within(@past.lines, @shift.origin(@extent.widened(throw)))
  thrown = neighbors.sum(it => if origin.has(it.frequency) { 0.0 } else { @spill(it).powi(2) })
  (carried.powi(2) + stayed.powi(2) + thrown).sqrt()
}

// Past peaks at this very frequency may be a hum, unless they're now where the speed would take
// them.
fn Arrival.most_stayed(self, lines: [Line]) -> F64 {
  if lines.is_empty() { return 0.0 }
  place = Band { low: lines[0].frequency, high: lines[lines.size - 1].frequency }
  there = within(@recent.lines, @shift.destination(place))
  has_left = total(there.filter(it => not @extent.has(it.frequency))) >= total(lines) / 2.0
  if has_left { 0.0 } else { total(lines) }
}

fn Arrival.swing_reach(self) -> Int { leeway(@now.frequency, @recent.tolerance) }

// Returns the most that a swing could have thrown here from a past peak's vibration.
fn Arrival.spill(self, was: Line) -> F64 {
  // The speed only seems even by the train's own peaks, so another may still have faint side peaks.
  is_even = @now.frequency < @recent.even_limit
  may_be_unnoticed = not was.fits_train and @now.amplitude < unnoticed_share * was.amplitude
  if is_even and not may_be_unnoticed { return 0.0 }

  frequency = @shift.likeliest(was.frequency)
  whole = Vibration { ..@now, frequency, amplitude: was.amplitude }
  swing = Swing.of(whole, frequency, @swing_reach(), @recent.resolution)

  spill = swing.spill(@now.summit)
  if spill < @now.noise { return 0.0 }

  // A slow swing can leave a tail on one side, as far out as the speed goes.
  if not is_even and (@now.summit - frequency).abs() <= 2 * swing.reach { return spill }

  // Beyond that, side peaks come in pairs, though an uneven swing makes one the taller.
  source = @shift.forward(Band.at(was.frequency))
  opposite = Band { low: 2 * source.low - @extent.high, high: 2 * source.high - @extent.low }
  itself = within(@recent.lines, @shift.around(source)).max_by(it => it.amplitude)?.frequency
  pairs = within(@recent.lines, @shift.around(opposite)).filter(it => it.frequency != itself)
  min(spill, 2.0 * total(pairs))
}
