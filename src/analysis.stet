// What one recording shows at each tone of a train.
import ./matching { Band, Scale, Span }
import ./signal { Signal, Thousandths }
import ./spectrum { Nanohertz, Peak, Spectrum }
import ./tones { Rpm, Tone }

// A spectrum can have 100,000 peaks, so only the strongest that match no tone are kept.
const max_unexplained = 20

pub type TolerancePercent = Thousandths where 0 <= it <= 100

// The motor's speed as it was measured, and how far off that may be.
pub data Speed { rpm: Rpm, tolerance: TolerancePercent }

pub type Reading =
  | unheard                       // The tone is too low or too high for this recording.
  | quiet(threshold: F64)         // There's no peak, so any vibration is below the threshold.
  | peak(peak: Peak, span: Span)  // The strongest peak, and all the tones that it may be from.

// `frequencies` and `readings` are in the order of the train's tones.
pub data Analysis {
  rpm: Rpm,
  resolution: Nanohertz,
  frequencies: List<Nanohertz>,
  readings: List<Reading>,
  unexplained: List<Peak>,
  unexplained_count: Int,
}

pub fn analyze(tones: [Tone], speed: Speed, take signal: Signal) -> Analysis {
  heard = Spectrum.of(signal)
  peaks = heard.peaks()
  frequencies = tones.map(tone => tone.frequency(speed.rpm))
  scale = Scale { tones: frequencies, resolution: heard.resolution }
  bands = peaks.map(peak => band_of(peak.frequency, heard.resolution, speed.tolerance))

  var readings = List<Reading>()
  for at, entry in scale.match_tones(bands) {
    readings.push(match entry {
      some(found) => :peak(peaks[found.peak], found.span)
      none if heard.can_hear(frequencies[at]) => :quiet(heard.threshold(frequencies[at]))
      none => :unheard
    })
  }

  var unexplained = List<Peak>()
  for at, band in bands {
    if scale.candidates(band) is none { unexplained.push(peaks[at]) }
  }

  Analysis {
    rpm: speed.rpm,
    resolution: heard.resolution,
    frequencies,
    readings,
    unexplained: copy unexplained.first_items(max_unexplained),
    unexplained_count: unexplained.size,
  }
}

// Noise or a neighbor can shift a peak by part of the resolution. An error in the motor's speed
// shifts each tone in proportion to its frequency.
fn band_of(frequency: Nanohertz, resolution: Nanohertz, tolerance: TolerancePercent) -> Band {
  reach = resolution / 2 + Int(i128(frequency) * tolerance.units / 100_000)
  Band { low: frequency - reach, high: frequency + reach }
}
