// Finds what one recording shows at each of the bearings' tones. Their rollers slip, so they fit a
// wider range of peaks than the train's own tones, and are only matched once those have been.
import ./analysis { Reading }
import ./free_peaks { Cluster, spill_from, spill_onto }
import ./matching { Band, Span }
import ./movement { full_speed, Survey }
import ./spectrum { Leftover, Nanohertz, Noise }
import ./tones { Rpm, Tone }
import ./vibrations { Free, Gathering, lone, Vibration }

// Where a bearing's tone may be in one recording. `leeway` allows for its slip and the speed's
// tolerance.
pub data Window {
  frequency: Nanohertz,
  leeway: Int,
  fit: Band,    // It fits a peak in this range.
  reach: Band,  // It can't be told from one in this range.
}

pub fn Window.of(tone: Tone, rpm: Rpm, survey: Survey) -> Window {
  spec expected = tone.frequency(rpm)
  spec sum = survey.tolerance.units + tone.slip.units
  claim result.frequency == expected

  // It fits as the train's own tones do, with its slip added to the tolerance.
  claim every peak: Int {
    if fits_within(sum, expected, peak, survey.scale.resolution) { result.fit.has(peak) }
  }

  // Beyond that, it only fits as far as the highest slip and speed can carry it.
  claim every peak: Int {
    if result.fit.has(peak) and not fits_within(sum, expected, peak, survey.scale.resolution) {
      peak > expected
        and 10_000_000_000 * (peak - survey.scale.resolution / 4)
          <= expected * (100_000 + survey.tolerance.units) * (100_000 + tone.slip.units)
    }
  }

  claim result.reach.covers(result.fit)

  (frequency, resolution) = (tone.frequency(rpm), survey.scale.resolution)
  leeway = Int(i128(frequency) * (survey.tolerance.units + tone.slip.units) / full_speed)

  // A fast motor and the highest slip compound. Half the resolution nearly always covers that, but
  // where it doesn't, a bearing that plainly vibrates must still be named.
  compounded =
    Int(i128(frequency) * survey.tolerance.units * tone.slip.units / (full_speed * full_speed))
  fit = Band {
    low: frequency - leeway - resolution / 2,
    high: frequency + leeway + max(resolution / 2, compounded + resolution / 4),
  }

  Window { frequency, leeway, fit, reach: fit.widened(resolution.ceil_div(2)) }
}

// `units` are thousandths of a percent.
pub spec fn fits_within(units: Int, tone: Int, peak: Int, resolution: Int) -> Bool {
  100_000 * ((peak - tone).abs() - resolution / 2) <= tone * units
}

fn Window.is_too_low(self, survey: Survey) -> Bool { survey.is_too_low_within(@frequency, @leeway) }

fn Window.is_too_high(self, survey: Survey) -> Bool {
  survey.is_too_high_within(@frequency, @leeway)
}

fn Window.is_heard(self, survey: Survey) -> Bool {
  not @is_too_low(survey) and not @is_too_high(survey)
}

pub fn Window.may_share(self, peak: Vibration) -> Bool { @reach.meets(peak.extent) }

// `span` has the train's own tones that the peak is put down to. A free peak has none.
pub data BearingPeak { vibration: Vibration, span: Span? }

pub data BearingReading {
  tone: Frozen<Tone>,
  window: Window,
  is_too_low: Bool,
  noise: Noise?,        // It's none if the tone is too low or too high for this recording.
  free: BearingPeak?,   // A peak that no shaft, gear or mesh accounts for.
  train: BearingPeak?,  // And one that's theirs.
  fits_two: Bool,       // Whether it fits a separate free peak too.
}

pub type Kind = free | train

pub fn BearingReading.peak(self, kind: Kind) -> BearingPeak? {
  match kind {
    :free => @free
    :train => @train
  }
}

pub fn BearingReading.has_a_peak(self) -> Bool { @free is not none or @train is not none }

pub fn BearingReading.is_unheard(self) -> Bool { @noise is none and not @has_a_peak() }

pub fn BearingReading.peaks(self) -> List<BearingPeak> { [@free, @train].filter_map(peak => peak) }

pub fn is_a_bearings(peak: Free, windows: [Window]) -> Bool {
  windows.any(window => window.fit.meets(peak.whole.extent))
}

// Whether a reading keeps this window, and has a peak of each kind that fits it.
pub spec fn misses_no_peak(
  found: BearingReading,
  window: Window,
  free: [Free],
  readings: [Reading],
) -> Bool {
  found.window.frequency == window.frequency
    and found.window.fit == window.fit
    and found.window.reach.covers(window.reach)
    and (every peak in free {
      if window.fit.meets(peak.whole.extent) { found.free is not none }
    })
    and every reading in readings {
      if reading is :peak(peak, _) and window.fit.meets(peak.extent) { found.train is not none }
    }
}

pub fn read_bearings(
  tones: [Frozen<Tone>],
  windows: [Window],
  gathering: Gathering,
  free: [Free],
  readings: [Reading],
) -> List<BearingReading> {
  require tones.size == windows.size
  claim result.size == tones.size
  claim every at, found in result {
    identical(found.tone, tones[at]) and misses_no_peak(found, windows[at], free, readings)
  }

  if tones.is_empty() { return [] }
  fitted = windows.map(window => {
    strongest(free, window.fit, it => it.whole).map(at => Cluster.around(at, free, gathering))
  })

  peaks = Peaks.of(gathering, free, fitted.filter_map(it => it), readings)
  List.filled_by(tones.size, at => peaks.read(tones[at], windows[at], fitted[at]))
}

// All that a bearing's tone may have or share in one recording.
type Peaks {
  gathering: read Gathering,
  free: [Free],
  clusters: List<Cluster>,  // The strongest that each of the bearings' tones fits.
  of_train: List<BearingPeak>,
  evident: List<Vibration>,    // Those that are some tone's evidence.
  throws: List<(Band, Band)>,  // Where each of the train's is, and how far its swing may reach.
}

fn Peaks.of(
  gathering: Gathering,
  free: [Free],
  take clusters: List<Cluster>,
  readings: [Reading],
) -> Peaks {
  claim every reading in readings {
    if reading is :peak(peak, _) {
      any it in result.of_train { it.vibration.extent == peak.extent }
    }
  }

  survey = gathering.survey
  of_tones = readings.filter_map(it => if it is :peak(peak, _) { peak } else { none })
  evident = of_tones + clusters.map(it => it.whole)
  throws = of_tones
    .filter(peak => not survey.is_even_at(peak.frequency))
    .map(peak => (peak.extent, thrown_from(peak, evident, survey)))
  Peaks { gathering, free, clusters, of_train: train_peaks(survey, readings), evident, throws }
}

fn Peaks.read(self, tone: Frozen<Tone>, window: Window, fitted: Cluster?) -> BearingReading {
  claim identical(result.tone, tone) and result.window.frequency == window.frequency
  claim result.window.fit == window.fit and result.window.reach.covers(window.reach)
  claim if fitted is not none { result.free is not none }
  claim every it in @of_train {
    if window.fit.meets(it.vibration.extent) { result.train is not none }
  }

  // A tone that fits no peak of a kind may still share one.
  survey = @gathering.survey
  cluster = fitted else strongest(@clusters, window.reach, it => it.whole).map(at => @clusters[at])
  reach = @reach_of(window, cluster)
  nearest = strongest(@of_train, window.fit, it => it.vibration)
    else strongest(@of_train, reach, it => it.vibration)
  leftover = survey.leftover_within(window.frequency, window.leeway)
  BearingReading {
    tone,
    window: Window { ..window, reach },
    is_too_low: window.is_too_low(survey),
    noise: noise_in(window, leftover, survey),
    free: cluster.map(own => free_peak(own, window, leftover, @free, @gathering)),
    train: nearest.map(at => as_shared_by(window, @of_train[at], @free, survey)),
    fits_two: cluster is some(own) and own.has_a_rival(window, @free, survey),
  }
}

// A bearing also shares whatever a swing may have thrown from its peaks, even beyond its slip.
fn Peaks.reach_of(self, window: Window, cluster: Cluster?) -> Band {
  claim result.covers(window.reach)

  var reach = window.reach
  if cluster is some(own) {
    // The peaks that show an even speed may be its own side peaks, if they're on both sides of it.
    thrown = thrown_from(own.whole, @evident, @gathering.survey)
    if own.may_have_swung or thrown.low < own.whole.summit < thrown.high {
      reach = reach.including(thrown)
    }
  }

  for (extent, thrown) in @throws {
    if window.reach.meets(extent) { reach = reach.including(thrown) }
  }

  reach
}

fn free_peak(
  cluster: Cluster,
  window: Window,
  leftover: Leftover,
  free: [Free],
  gathering: Gathering,
) -> BearingPeak {
  survey = gathering.survey
  may_be_another = not window.is_heard(survey) or cluster.has_a_rival(window, free, survey)
  found = Vibration { ..cluster.measured(window, leftover, free, gathering), may_be_another }
  vibration = if window.is_too_high(survey) { found.allowing_for_its_mirror() } else { found }
  BearingPeak { vibration, span: none }
}

// Returns a range that has the source, and each of these peaks that its swing may have thrown.
fn thrown_from(source: Vibration, peaks: [Vibration], survey: Survey) -> Band {
  var range = Band.at(source.summit)
  for peak in peaks {
    if spill_onto(peak, source, survey) >= peak.amplitude {
      range = range.including(Band.at(peak.summit))
    }
  }

  range
}

// A peak says nothing of a bearing if only the speed's movement has mixed the two.
fn as_shared_by(window: Window, peak: BearingPeak, free: [Free], survey: Survey) -> BearingPeak {
  found = peak.vibration
  least = if window.reach.has(found.frequency) { found.least } else { 0.0 }
  BearingPeak {
    ..peak,
    vibration: Vibration { ..found, least }.allowing_for(spill_from(free, found, survey)),
  }
}

// Returns every peak that's put down to the train's own tones.
fn train_peaks(survey: Survey, readings: [Reading]) -> List<BearingPeak> {
  claim every reading in readings {
    if reading is :peak(peak, _) {
      any it in result { it.vibration.extent == peak.extent }
    }
  }

  var peaks = List<BearingPeak>()
  for reading in readings {
    if reading is :peak(vibration, span) { peaks.push(BearingPeak { vibration, span }) }
  }

  // At an even speed, a tone's reading leaves out all but the strongest that it fits.
  for placed in survey.placed {
    span = placed.span else continue
    is_read = readings[span.start..span.end].any(
      it => it is :peak(peak, _) and peak.extent.has(placed.peak.frequency)
    )
    if not is_read { peaks.push(BearingPeak { vibration: lone(placed), span }) }
  }

  peaks
}

// Returns the position of the strongest peak that's in a range.
fn strongest<T>(peaks: [T], range: Band, vibration_of: fn(T) -> Vibration) -> Int? {
  claim (result is not none) == any peak in peaks { range.meets(vibration_of(peak).extent) }

  var found: Int? = none, highest = 0.0
  for at, peak in peaks {
    vibration = vibration_of(peak)
    if range.meets(vibration.extent) and (found is none or vibration.amplitude > highest) {
      found = at
      highest = vibration.amplitude
    }
  }

  found
}

// Other parts' peaks don't count, or a loud gear in the window would hide a bearing's growth.
fn noise_in(window: Window, leftover: Leftover, survey: Survey) -> Noise? {
  if not window.is_heard(survey) { return none }
  highest = survey.spectrum.highest_outside_peaks(window.frequency, window.leeway)
  Noise.of(max(survey.spectrum.threshold(window.frequency), highest), leftover)
}
