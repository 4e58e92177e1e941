// How far the motor's speed has moved every vibration between two recordings.
import ./analysis { Analysis }
import ./growth { speed_up }
import ./lines { Line, within }
import ./matching { Band }
import ./movement { full_speed, loud_to_noise }
import ./spectrum { max_frequency, Nanohertz }
import ./vibrations { Vibration }

// At any two moments, the speed in one recording was from `low` to `high` times that in the other.
pub data Shift { low: F64, likely: F64, high: F64 }

// Goes by the given speeds and their tolerances.
fn Shift.allowed(from: Analysis, to: Analysis) -> Shift {
  likely = speed_up(to, from)
  (before, after) = (from.tolerance.units, to.tolerance.units)
  Shift {
    low: likely * F64(full_speed - after) / F64(full_speed + before),
    likely,
    high: likely * F64(full_speed + after) / F64(full_speed - before),
  }
}

// Narrows that, if a mesh is loud in both recordings.
pub fn Shift.shown(from: Analysis, to: Analysis) -> Shift {
  allowed = Shift.allowed(from, to)
  (was, now) = from.meshes
      .filter_map(at => (try loud_peak(from, at), try loud_peak(to, at)))
      .max_by(((was, now)) => min(was.amplitude, now.amplitude) * F64(was.frequency))
    else return allowed

  // Another peak may have taken the mesh's place in either, so those most like it count too.
  slack = max(from.resolution, to.resolution) / 2
  reachable = within(to.lines, allowed.forward(was.extent).widened(slack))
  var extent = now.extent
  for line in most_like(was.amplitude, reachable) {
    extent = extent.including(Band.at(line.frequency))
  }

  Shift {
    low: allowed.limit(F64(extent.low - slack) / F64(was.extent.high)),
    likely: allowed.limit(F64(now.frequency) / F64(was.frequency)),
    high: allowed.limit(F64(extent.high + slack) / F64(was.extent.low)),
  }
}

fn loud_peak(analysis: Analysis, at: Int) -> Vibration? {
  peak = try analysis.peak_at(at)
  if peak.tallest > loud_to_noise * peak.noise { peak } else { none }
}

// Returns the line that's nearest to an amplitude, and any that's nearly as near.
fn most_like(amplitude: F64, lines: [Line]) -> List<Line> {
  nearest = lines.map(it => (it.amplitude - amplitude).abs()).min() else return []
  lines.filter(it => (it.amplitude - amplitude).abs() <= nearest + amplitude / loud_to_noise)
}

fn Shift.limit(self, ratio: F64) -> F64 { ratio.clamp(@low, @high) }

// Returns where the vibrations in a band of the first recording may be in the second.
pub fn Shift.forward(self, band: Band) -> Band {
  Band { low: scaled(band.low, @low), high: scaled(band.high, @high) }
}

pub fn Shift.back(self, band: Band) -> Band {
  Band { low: scaled(band.low, 1.0 / @high), high: scaled(band.high, 1.0 / @low) }
}

pub fn Shift.likeliest(self, frequency: Nanohertz) -> Nanohertz { scaled(frequency, @likely) }

// A tolerance of 100% makes a ratio infinite.
fn scaled(frequency: Int, ratio: F64) -> Nanohertz {
  (F64(frequency) * ratio).to_int_clamped(0, max_frequency)
}
