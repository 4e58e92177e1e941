// Finds what one recording shows at each of the bearings' tones. Their rollers slip, so they fit a
// wider range of peaks than the train's own tones, and are only matched once those have been.
import ./analysis { Reading }
import ./free_peaks { Cluster, spill_from, spill_onto }
import ./matching { Band, Span }
import ./movement { full_speed, Survey }
import ./spectrum { Leftover, Nanohertz }
import ./tones { Rpm, Tone }
import ./vibrations { Free, Gathering, lone, Vibration }

// Where a bearing's tone may be in one recording. `leeway` allows for its slip and the speed's
// tolerance.
pub data Window {
  frequency: Nanohertz,
  leeway: Int,
  fit: Band,    // It fits a peak in this range.
  reach: Band,  // It can't be told from one in this range.
}

pub fn Window.of(tone: Tone, rpm: Rpm, survey: Survey) -> Window {
  (frequency, resolution) = (tone.frequency(rpm), survey.scale.resolution)
  leeway = Int(i128(frequency) * (survey.tolerance.units + tone.slip.units) / full_speed)

  // A fast motor and the highest slip compound. Half the resolution nearly always covers that, but
  // where it doesn't, a bearing that plainly vibrates must still be named.
  compounded =
    Int(i128(frequency) * survey.tolerance.units * tone.slip.units / (full_speed * full_speed))
  fit = Band {
    low: frequency - leeway - resolution / 2,
    high: frequency + leeway + max(resolution / 2, compounded + resolution / 4),
  }

  Window { frequency, leeway, fit, reach: fit.widened(resolution.ceil_div(2)) }
}

fn Window.is_too_low(self, survey: Survey) -> Bool { survey.is_too_low_within(@frequency, @leeway) }

fn Window.is_too_high(self, survey: Survey) -> Bool {
  survey.is_too_high_within(@frequency, @leeway)
}

fn Window.is_heard(self, survey: Survey) -> Bool {
  not @is_too_low(survey) and not @is_too_high(survey)
}

pub fn Window.may_share(self, peak: Vibration) -> Bool { @reach.meets(peak.extent) }

// Noise alone could hide a vibration of up to `threshold`, and `most` is higher if there are signs
// of a faint smear.
pub data Noise { threshold: F64, most: F64 }

// `span` has the train's own tones that the peak is put down to. A free peak has none.
pub data BearingPeak { vibration: Vibration, span: Span? }

pub data BearingReading {
  tone: Frozen<Tone>,
  window: Window,
  is_too_low: Bool,
  noise: Noise?,        // It's none if the tone is too low or too high for this recording.
  free: BearingPeak?,   // A peak that no shaft, gear or mesh accounts for.
  train: BearingPeak?,  // And one that's theirs.
  fits_two: Bool,       // Whether it fits a separate free peak too.
}

pub type Kind = free | train

pub fn BearingReading.peak(self, kind: Kind) -> BearingPeak? {
  match kind {
    :free => @free
    :train => @train
  }
}

pub fn BearingReading.is_unheard(self) -> Bool { @noise is none and @peaks().is_empty() }

pub fn BearingReading.peaks(self) -> List<BearingPeak> { [@free, @train].filter_map(peak => peak) }

pub fn is_a_bearings(peak: Free, windows: [Window]) -> Bool {
  windows.any(window => window.fit.meets(peak.whole.extent))
}

pub fn read_bearings(
  tones: [Frozen<Tone>],
  windows: [Window],
  gathering: Gathering,
  free: [Free],
  readings: [Reading],
) -> List<BearingReading> {
  require tones.size == windows.size

  if tones.is_empty() { return [] }
  survey = gathering.survey
  of_train = train_peaks(survey, readings)
  fitted = windows.map(window => {
    strongest(free, window.fit, it => it.whole).map(at => Cluster.around(at, free, gathering))
  })

  // A tone that fits no free peak may still share another's.
  all = fitted.filter_map(it => it)
  of_tones = readings.filter_map(it => if it is :peak(peak, _) { peak } else { none })
  evident = of_tones + all.map(it => it.whole)
  throws = of_tones
    .filter(peak => not survey.is_even_at(peak.frequency))
    .map(peak => (peak.extent, thrown_from(peak, evident, survey)))
  List.filled_by(tones.size, at => {
    window = windows[at]
    cluster = fitted[at] else strongest(all, window.reach, it => it.whole).map(it => all[it])

    // It also shares whatever a swing may have thrown from its peaks, even beyond its slip.
    var reach = window.reach
    if cluster is some(own) and own.may_have_swung {
      reach = reach.including(thrown_from(own.whole, evident, survey))
    }

    for (extent, thrown) in throws {
      if window.reach.meets(extent) { reach = reach.including(thrown) }
    }

    nearest = strongest(of_train, window.fit, it => it.vibration)
      else strongest(of_train, reach, it => it.vibration)
    leftover = survey.leftover_within(window.frequency, window.leeway)
    BearingReading {
      tone: tones[at],
      window: Window { ..window, reach },
      is_too_low: window.is_too_low(survey),
      noise: noise_in(window, leftover, survey),
      free: cluster.map(own => free_peak(own, window, leftover, free, gathering)),
      train: nearest.map(it => as_shared_by(window, of_train[it], free, survey)),
      fits_two: cluster is some(own) and own.has_a_rival(window, free, survey),
    }
  })
}

fn free_peak(
  cluster: Cluster,
  window: Window,
  leftover: Leftover,
  free: [Free],
  gathering: Gathering,
) -> BearingPeak {
  survey = gathering.survey
  may_be_another = not window.is_heard(survey) or cluster.has_a_rival(window, free, survey)
  found = Vibration { ..cluster.measured(window, leftover, free, gathering), may_be_another }
  vibration = if window.is_too_high(survey) { found.allowing_for_its_mirror() } else { found }
  BearingPeak { vibration, span: none }
}

// Returns a range that has the source, and each of these peaks that its swing may have thrown.
fn thrown_from(source: Vibration, peaks: [Vibration], survey: Survey) -> Band {
  var range = Band.at(source.summit)
  for peak in peaks {
    if spill_onto(peak, source, survey) >= peak.amplitude {
      range = range.including(Band.at(peak.summit))
    }
  }

  range
}

// A peak says nothing of a bearing if only the speed's movement has mixed the two.
fn as_shared_by(window: Window, peak: BearingPeak, free: [Free], survey: Survey) -> BearingPeak {
  found = peak.vibration
  least = if window.reach.has(found.frequency) { found.least } else { 0.0 }
  BearingPeak {
    ..peak,
    vibration: Vibration { ..found, least }.allowing_for(spill_from(free, found, survey)),
  }
}

// Returns every peak that's put down to the train's own tones.
fn train_peaks(survey: Survey, readings: [Reading]) -> List<BearingPeak> {
  var peaks = List<BearingPeak>()
  for reading in readings {
    if reading is :peak(vibration, span) { peaks.push(BearingPeak { vibration, span }) }
  }

  // At an even speed, a tone's reading leaves out all but the strongest that it fits.
  for placed in survey.placed {
    span = placed.span else continue
    is_read = readings[span.start..span.end].any(
      it => it is :peak(peak, _) and peak.extent.has(placed.peak.frequency)
    )
    if not is_read { peaks.push(BearingPeak { vibration: lone(placed), span }) }
  }

  peaks
}

// Returns the position of the strongest peak that's in a range.
fn strongest<T>(peaks: [T], range: Band, vibration_of: fn(T) -> Vibration) -> Int? {
  var found: Int? = none, highest = 0.0
  for at, peak in peaks {
    vibration = vibration_of(peak)
    if range.meets(vibration.extent) and (found is none or vibration.amplitude > highest) {
      found = at
      highest = vibration.amplitude
    }
  }

  found
}

// Other parts' peaks don't count, or a loud gear in the window would hide a bearing's growth.
fn noise_in(window: Window, leftover: Leftover, survey: Survey) -> Noise? {
  if not window.is_heard(survey) { return none }
  highest = survey.spectrum.highest_outside_peaks(window.frequency, window.leeway)
  sharp = max(survey.spectrum.threshold(window.frequency), highest)
  Noise { threshold: max(sharp, leftover.margin.sqrt()), most: max(sharp, leftover.most().sqrt()) }
}
