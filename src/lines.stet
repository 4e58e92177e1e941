// All of a recording's peaks, whatever they were put down to, for holding against other recordings.
import ./matching { Band }
import ./movement { is_broad, Placed }
import ./spectrum { Nanohertz }

// `fits_train` says whether it fits any tone of a shaft, gear or mesh.
pub data Line { frequency: Nanohertz, amplitude: F64, fits_train: Bool }

pub fn Line.of(placed: Placed) -> Line {
  peak = placed.peak
  amplitude = if is_broad(peak) { peak.power.sqrt() } else { peak.amplitude }
  Line { frequency: peak.frequency, amplitude, fits_train: placed.span is not none }
}

// `lines` are lowest first.
pub fn within(lines: [Line], band: Band) -> [Line] {
  above = lines[lines.partition_point(it => it.frequency < band.low)..]
  above[..above.partition_point(it => it.frequency <= band.high)]
}

// Returns the amplitude of one vibration with all of their power.
pub fn total(lines: [Line]) -> F64 { lines.sum(it => it.amplitude.powi(2)).sqrt() }
