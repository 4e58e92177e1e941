// Works out where a peak of one recording may be in another, once the motor's speed has changed.
// There are three answers, since they're for three questions:
// - `would_spill_into` asks what a short recording blends. That only needs the given speeds.
// - `may_have_been` asks which kind of peak a bearing's was, at any speed within the tolerances.
// - `Shift` asks the same of every peak, and tells them from hums. Whole tolerances would explain
//   away too many real rises there, so it narrows them by a loud mesh. That takes a search, which
//   the first two can't afford, as they're asked of each tone in each earlier recording.
import ./analysis { Analysis }
import ./lines { Line, within }
import ./matching { Band }
import ./movement { full_speed, loud_to_noise }
import ./spectrum { max_frequency, Nanohertz }
import ./vibrations { Vibration }

// Returns how many times faster the motor is said to run in one recording than in another.
fn speed_up(from: Analysis, to: Analysis) -> F64 { F64(to.rpm.units) / F64(from.rpm.units) }

// Returns where the given speeds take a frequency.
pub fn at_given_speed(frequency: Int, from: Analysis, to: Analysis) -> F64 {
  F64(frequency) * speed_up(from, to)
}

// Whether a past peak would now be too close to a recent one for that recording to resolve them.
pub fn would_spill_into(now: Vibration, was: Vibration, recent: Analysis, past: Analysis) -> Bool {
  (at_given_speed(was.frequency, past, recent) - F64(now.frequency)).abs() <= F64(recent.resolution)
}

// Whether a past peak may have been a recent one, or have had it inside. So this allows a whole
// resolution of either recording, where a Shift only allows for the error in one peak's place.
pub fn may_have_been(
  now: Vibration,
  was: Vibration,
  recent: Analysis,
  past: Analysis,
  at_any_speed: Bool = true,
) -> Bool {
  // A tone's second peak may be on the far side of its tolerance, which is two more away.
  unit = if at_any_speed { 1.0 / F64(full_speed) } else { 0.0 }
  then_off = unit * F64(past.tolerance.units) * (if was.may_be_another { 3.0 } else { 1.0 })
  now_off = unit * F64(recent.tolerance.units)
  (low, high) =
    (at_given_speed(was.extent.low, past, recent), at_given_speed(was.extent.high, past, recent))
  unresolved = max(F64(recent.resolution), at_given_speed(past.resolution, past, recent))

  // These are the limits of `Shift.allowed`, multiplied out since `then_off` can be over 100%.
  low * (1.0 - now_off) <= (F64(now.extent.high) + unresolved) * (1.0 + then_off)
    and (F64(now.extent.low) - unresolved) * max(1.0 - then_off, 0.0) <= high * (1.0 + now_off)
}

// At any two moments, the speed in one recording was from `low` to `high` times that in the other.
pub data Shift {
  low: F64,
  likely: F64,
  high: F64,
  slack: Int,  // How far noise or a neighbor can move a peak in either.
}

// Goes by the given speeds and their tolerances.
fn Shift.allowed(from: Analysis, to: Analysis) -> Shift {
  likely = speed_up(from, to)
  (before, after) = (from.tolerance.units, to.tolerance.units)
  Shift {
    low: likely * F64(full_speed - after) / F64(full_speed + before),
    likely,
    high: likely * F64(full_speed + after) / F64(full_speed - before),
    slack: max(from.resolution, to.resolution) / 2,
  }
}

// Narrows that, if a mesh is loud in both recordings.
pub fn Shift.shown(from: Analysis, to: Analysis) -> Shift {
  allowed = Shift.allowed(from, to)
  (was, now) = from.meshes
      .filter_map(at => (try loud_peak(from, at), try loud_peak(to, at)))
      .max_by(((was, now)) => min(was.amplitude, now.amplitude) * F64(was.frequency))
    else return allowed

  // Another peak may have taken the mesh's place in either, so those most like it count too.
  var extent = now.extent
  for line in most_like(was.amplitude, within(to.lines, allowed.destination(was.extent))) {
    extent = extent.including(Band.at(line.frequency))
  }

  place = allowed.around(extent)
  Shift {
    ..allowed,
    low: allowed.limit(F64(place.low) / F64(was.extent.high)),
    likely: allowed.limit(F64(now.frequency) / F64(was.frequency)),
    high: allowed.limit(F64(place.high) / F64(was.extent.low)),
  }
}

fn loud_peak(analysis: Analysis, at: Int) -> Vibration? {
  peak = try analysis.peak_at(at)
  if peak.tallest > loud_to_noise * peak.noise { peak } else { none }
}

// Returns the line that's nearest to an amplitude, and any that's nearly as near.
fn most_like(amplitude: F64, lines: [Line]) -> List<Line> {
  nearest = lines.map(it => (it.amplitude - amplitude).abs()).min() else return []
  lines.filter(it => (it.amplitude - amplitude).abs() <= nearest + amplitude / loud_to_noise)
}

fn Shift.limit(self, ratio: F64) -> F64 { ratio.clamp(@low, @high) }

// Returns where the vibrations in a band of the first recording may be in the second.
pub fn Shift.forward(self, band: Band) -> Band {
  Band { low: scaled(band.low, @low), high: scaled(band.high, @high) }
}

// Returns where the peaks of the vibrations in a band may be found.
pub fn Shift.around(self, band: Band) -> Band { band.widened(@slack) }

// Returns where the peaks in a band of the first recording may be found in the second.
pub fn Shift.destination(self, band: Band) -> Band { @around(@forward(band)) }

// Returns where those in a band of the second may be found in the first.
pub fn Shift.origin(self, band: Band) -> Band {
  place = @around(band)
  Band { low: scaled(place.low, 1.0 / @high), high: scaled(place.high, 1.0 / @low) }
}

pub fn Shift.likeliest(self, frequency: Nanohertz) -> Nanohertz { scaled(frequency, @likely) }

// A tolerance of 100% makes a ratio infinite.
fn scaled(frequency: Int, ratio: F64) -> Nanohertz {
  (F64(frequency) * ratio).to_int_clamped(0, max_frequency)
}
