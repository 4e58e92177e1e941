// Finds what one recording shows at each of the bearings' tones. Their rollers slip, so they fit a
// wider range of peaks than the train's own tones, and are only matched once those have been.
import ./analysis { Reading }
import ./matching { Band, Span }
import ./movement { full_speed, Survey }
import ./spectrum { Nanohertz }
import ./tones { Rpm, Tone }
import ./vibrations { Free, lone, Vibration }

// Where a bearing's tone may be in one recording. `leeway` allows for its slip and the speed's
// tolerance.
pub data Window {
  frequency: Nanohertz,
  leeway: Int,
  fit: Band,    // It fits a peak in this range.
  reach: Band,  // It can't be told from one in this range.
}

pub fn Window.of(tone: Tone, rpm: Rpm, survey: Survey) -> Window {
  frequency = tone.frequency(rpm)
  leeway = Int(i128(frequency) * (survey.tolerance.units + tone.slip.units) / full_speed)
  fit = Band.at(frequency).widened(leeway + survey.scale.resolution / 2)
  reach = Band.at(frequency).widened(leeway + survey.scale.resolution)
  Window { frequency, leeway, fit, reach }
}

pub fn Window.may_share(self, peak: Vibration) -> Bool { @reach.meets(peak.extent) }

// Noise alone could hide a vibration of up to `threshold`, and `most` is higher if there are signs
// of a faint smear.
pub data Noise { threshold: F64, most: F64 }

// `span` has the train's own tones that the peak is put down to. A free peak has none.
pub data BearingPeak { vibration: Vibration, span: Span? }

pub data BearingReading {
  tone: Frozen<Tone>,
  window: Window,
  is_too_low: Bool,
  noise: Noise?,        // It's none if the tone is too low or too high for this recording.
  free: BearingPeak?,   // A peak that no shaft, gear or mesh accounts for.
  train: BearingPeak?,  // And one that's theirs.
}

pub fn BearingReading.is_unheard(self) -> Bool { @noise is none and @peaks().is_empty() }

pub fn BearingReading.peaks(self) -> List<BearingPeak> { [@free, @train].filter_map(peak => peak) }

pub fn is_a_bearings(peak: Free, windows: [Window]) -> Bool {
  windows.any(window => window.fit.meets(peak.whole.extent))
}

pub fn read_bearings(
  tones: [Frozen<Tone>],
  windows: [Window],
  survey: Survey,
  free: [Free],
  readings: [Reading],
) -> List<BearingReading> {
  require tones.size == windows.size

  if tones.is_empty() { return [] }
  of_train = train_peaks(survey, readings)
  fitted = free
    .filter(peak => is_a_bearings(peak, windows))
    .map(peak => BearingPeak { vibration: peak.whole, span: none })
  List.filled_by(tones.size, at => {
    window = windows[at]
    BearingReading {
      tone: tones[at],
      window,
      is_too_low: survey.is_too_low_within(window.frequency, window.leeway),
      noise: noise_in(window, survey),
      free: strongest(fitted, window).map(it => fitted[it]),
      train: strongest(of_train, window).map(it => of_train[it]),
    }
  })
}

// Returns every peak that's put down to the train's own tones.
fn train_peaks(survey: Survey, readings: [Reading]) -> List<BearingPeak> {
  var peaks = List<BearingPeak>()
  for reading in readings {
    if reading is :peak(vibration, span) { peaks.push(BearingPeak { vibration, span }) }
  }

  // At an even speed, a tone's reading leaves out all but the strongest that it fits.
  for placed in survey.placed {
    span = placed.span else continue
    is_read = readings[span.start..span.end].any(
      it => it is :peak(peak, _) and peak.extent.has(placed.peak.frequency)
    )
    if not is_read { peaks.push(BearingPeak { vibration: lone(placed), span }) }
  }

  peaks
}

// Returns the position of the strongest peak that a tone fits, or else of the strongest that it
// shares.
fn strongest(peaks: [BearingPeak], window: Window) -> Int? {
  strongest_in(peaks, window.fit) else strongest_in(peaks, window.reach)
}

fn strongest_in(peaks: [BearingPeak], range: Band) -> Int? {
  var found: Int? = none
  for at, peak in peaks {
    if not range.meets(peak.vibration.extent) { continue }
    if found is some(best) and peaks[best].vibration.amplitude >= peak.vibration.amplitude {
      continue
    }

    found = at
  }

  found
}

// Other parts' peaks don't count, or a loud gear in the window would hide a bearing's growth.
fn noise_in(window: Window, survey: Survey) -> Noise? {
  Window { frequency, leeway, .. } = window
  if survey.is_too_low_within(frequency, leeway) or survey.is_too_high_within(frequency, leeway) {
    return none
  }

  spectrum = survey.spectrum
  sharp = max(spectrum.threshold(frequency), spectrum.highest_outside_peaks(frequency, leeway))
  leftover = survey.leftover_within(frequency, leeway)
  Noise { threshold: max(sharp, leftover.margin.sqrt()), most: max(sharp, leftover.most().sqrt()) }
}
