// What one recording shows at each tone of a train.
import ./matching { Span }
import ./movement { Survey }
import ./signal { Signal, Thousandths }
import ./spectrum { Nanohertz }
import ./tones { Rpm, Tone }
import ./vibrations { Gathering, Vibration }

// A spectrum can have 100,000 peaks, so only the strongest that match no tone are kept.
const max_unexplained = 20

pub type TolerancePercent = Thousandths where 0 <= it <= 100

// The motor's speed as it was measured, and how far from that it may be at any moment.
pub data Speed { rpm: Rpm, tolerance: TolerancePercent }

// A quiet tone has no peak. Noise alone could hide a vibration of up to `threshold` there, and
// `most` is higher if there are signs of a faint smear.
pub type Reading =
  | unheard  // The tone is too low or too high for this recording.
  | quiet(threshold: F64, most: F64)
  | peak(peak: Vibration, span: Span)  // `span` has all the tones that it may be from.

// `frequencies` and `readings` are in the order of the train's tones.
pub data Analysis {
  rpm: Rpm,
  resolution: Nanohertz,
  frequencies: List<Nanohertz>,
  readings: List<Reading>,
  unexplained: List<Vibration>,
  unexplained_count: Int,
}

pub fn analyze(tones: [Tone], speed: Speed, take signal: Signal) -> Analysis {
  frequencies = tones.map(tone => tone.frequency(speed.rpm))
  survey = Survey.of(signal, frequencies, speed.tolerance)
  gathering = Gathering.of(survey, tones)

  var readings = List<Reading>()
  for at, frequency in frequencies {
    readings.push(match gathering.vibration(at) {
      some((vibration, span)) => :peak(vibration, span)
      none if survey.spectrum.can_hear(frequency) => quiet_reading(survey, at)
      none => :unheard
    })
  }

  unexplained = gathering.unexplained()
  Analysis {
    rpm: speed.rpm,
    resolution: survey.spectrum.resolution,
    frequencies,
    readings,
    unexplained: copy unexplained.first_items(max_unexplained),
    unexplained_count: unexplained.size,
  }
}

fn quiet_reading(survey: Survey, at: Int) -> Reading {
  (sharp, leftover) = (survey.spectrum.threshold(survey.scale.tones[at]), survey.leftover(at))
  var most = max(sharp, leftover.most().sqrt())

  // A vibration on the slope of a neighbor's smear has no summit of its own.
  if survey.movement is :moved {
    most = max(most, survey.spectrum.highest(survey.scale.tones[at], survey.leeway_at(at)))
  }

  :quiet(max(sharp, leftover.margin.sqrt()), most)
}
