// What one recording shows at each tone of a train, and of its bearings. A tone is a frequency
// at which a part would vibrate. A peak has a type for each step on its way there:
// - A `Peak` is a summit in the spectrum, which knows nothing of the train.
// - A `Placed` is a Peak with the train's tones that it may be from, if there are any.
// - A `Vibration` is one Placed, or the several that a moving speed made of it, with the least and
//   the most that it can be. It's what a Reading, and so a trend, means by a peak.
// - A `Free` is a Vibration that no shaft, gear or mesh accounts for.
// - A `Cluster` is a Free that a bearing fits, with the fainter ones that a swing split from it.
// - A `BearingPeak` is the Vibration at a bearing's tone, which is a Cluster's or the train's.
// - A `Line` is the little that's kept of every Placed, to hold against other recordings.
import ./bearing_peaks { BearingReading, fits_within, is_a_bearings, Kind, read_bearings, Window }
import ./bounds
import ./lines { Line }
import ./matching { Scale, Span }
import ./movement { fits, full_speed, leeway, may_have_made, sources_of, Survey }
import ./rows { Sidebands, sidebands_of }
import ./signal { Signal, Thousandths }
import ./spectrum { Nanohertz, Noise, Spectrum }
import ./tones { Part, parts_of, Rpm, Tone }
import ./vibrations { Gathering, Vibration }

// A spectrum can have 100,000 peaks, so only the strongest that match no tone are kept.
const max_unexplained = 20

pub type TolerancePercent = Thousandths where 0 <= it <= 100

// The motor's speed as it was measured, and how far from that it may be at any moment.
pub data Speed { rpm: Rpm, tolerance: TolerancePercent }

pub type Reading =
  | unheard                            // The tone is too low or too high for this recording.
  | quiet(Noise)                       // It's heard, and has no peak.
  | peak(peak: Vibration, span: Span)  // `span` has all the tones that it may be from.

// `frequencies`, `is_too_low` and `readings` are in the order of the train's tones.
pub type Analysis {
  pub readonly rpm: Rpm,
  pub readonly tolerance: TolerancePercent,
  pub readonly resolution: Nanohertz,
  pub readonly frequencies: List<Nanohertz>,
  pub readonly is_too_low: List<Bool>,  // For the recording to hear, whether or not it has a peak.
  pub readonly readings: List<Reading>,
  pub readonly bearings: List<BearingReading>,  // One for each of the bearings' tones.
  pub readonly sidebands: List<Sidebands>,      // One for each gear.
  pub readonly is_dead: Bool,                   // Whether its sensor missed the running gearbox.
  pub readonly unexplained: List<Vibration>,
  pub readonly unexplained_count: Int,
  pub readonly lines: List<Line>,  // Every peak, lowest first.
  pub readonly meshes: List<Int>,  // The positions of the meshes' main tones.
  pub readonly even_limit: Int,    // No vibration below this frequency is smeared.
}
  claim @readings.size == @frequencies.size and @is_too_low.size == @frequencies.size
  claim every rows in @sidebands { rows.fall_on.size == @readings.size }

  // If a tone has a peak, so does any that's too close to it, and the peak is put down to both.
  claim every a in 0..@readings.size {
    every b in 0..@readings.size {
      if @are_too_close(a, b) and @readings[a] is :peak(_, span) {
        span.has(b) and @readings[b] is :peak(_, _)
      }
    }
  }

pub spec fn Analysis.are_too_close(self, a: Int, b: Int) -> Bool {
  0 <= a < @frequencies.size
    and 0 <= b < @frequencies.size
    and -@resolution <= @frequencies[a] - @frequencies[b] <= @resolution
}

// Whether any speed within the tolerance would put one of the train's own tones within the
// resolution of a peak.
pub fn Analysis.is_near(self, at: Int, peak: Vibration) -> Bool {
  claim result == bounds.is_near(self, at, peak)

  (@frequencies[at] - peak.frequency).abs() <= @resolution + leeway(@frequencies[at], @tolerance)
}

pub fn Analysis.peak_at(self, at: Int) -> Vibration? {
  if @readings[at] is :peak(peak, _) { peak } else { none }
}

// The peak at one of the train's tones, or one of those at a bearing's.
pub type Place = train(Int) | bearing(Int, Kind)

// One recording can't show a hum, so `Series.of` adds this to the analyses that it's given.
pub fn Analysis.mark_as_hum(edit self, place: Place) {
  match place {
    :train(at) => if edit @readings[at] is :peak(peak, _) { peak.is_hum = true }
    :bearing(at, :free) => if edit @bearings[at].free is some(peak) { peak.vibration.is_hum = true }
    :bearing(at, :train) => if edit @bearings[at].train is some(peak) {
      peak.vibration.is_hum = true
    }
  }
}

pub fn analyze(
  tones: [Tone],
  speed: Speed,
  take signal: Signal,
  bearing_tones: [Frozen<Tone>] = [],
) -> Analysis {
  claim if (old signal).drops_out() { result.is_dead }

  drops_out = signal.drops_out()
  spectrum = Spectrum.of(signal, F64(speed.tolerance.units) / F64(full_speed))
  interpret(tones, bearing_tones, speed, spectrum, drops_out)
}

fn interpret(
  tones: [Tone],
  bearing_tones: [Frozen<Tone>],
  speed: Speed,
  take spectrum: Spectrum,
  drops_out: Bool,
) -> Analysis {
  spec peaks = (old spectrum).peaks
  claim result.rpm == speed.rpm and result.resolution == (old spectrum).resolution
  claim result.frequencies == tones.map(tone => tone.frequency(speed.rpm))

  // A tone has a peak if any speed within the tolerance would put it at one, however the speed
  // moved.
  claim every at, frequency in result.frequencies {
    every peak in peaks {
      if fits(frequency, peak.frequency, result.resolution, speed.tolerance) {
        result.readings[at] is :peak(_, _)
      }
    }
  }

  // A tone has one exactly if the spectrum has a peak that it may have made.
  claim every at, reading in result.readings {
    scale = Scale { tones: result.frequencies, resolution: result.resolution }
    (reading is :peak(_, _))
      == any peak in peaks { may_have_made(scale, at, peak, speed.tolerance) }
  }

  // Its reading keeps all of the tones that may have made that peak.
  claim every at, reading in result.readings {
    if reading is :peak(_, span) {
      scale = Scale { tones: result.frequencies, resolution: result.resolution }
      any peak in peaks {
        sources_of(scale, peak, speed.tolerance) is some(all) and all.has(at) and span.covers(all)
      }
    }
  }

  // Silence only counts where the recording could hear.
  claim every at, reading in result.readings {
    if reading is :quiet(_) { (old spectrum).can_hear(result.frequencies[at]) }
  }

  // A tone is too low if it's under two resolutions, or the slowest speed takes it down to one.
  claim every at, frequency in result.frequencies {
    slowest = frequency - frequency * speed.tolerance.units / 100_000
    result.is_too_low[at] == (frequency < 2 * result.resolution or slowest <= result.resolution)
  }

  // Each of the bearings' tones has its window, and shares any of the train's peaks that fits it.
  claim result.bearings.size == bearing_tones.size
  claim every at, found in result.bearings {
    identical(found.tone, bearing_tones[at])
      and found.window.frequency == bearing_tones[at].frequency(speed.rpm)
      and is_matched(found, speed.tolerance, result.resolution, result.readings)
  }

  // No peak that fits a bearing is unexplained.
  claim every peak in result.unexplained {
    every found in result.bearings { not found.window.fit.meets(peak.extent) }
  }

  // A recording is dead if its sensor drops out, or if no shaft, gear or mesh has a peak but those
  // that are too slow.
  claim result.is_dead
    == (drops_out or every at, tone in tones {
      if result.readings[at] is :peak(_, _) { is_too_slow(tone.part, tones, result.is_too_low) }
    })

  frequencies = tones.map(tone => tone.frequency(speed.rpm))
  survey = Survey.of(spectrum, frequencies, speed.tolerance)
  gathering = Gathering.of(survey, tones)

  readings = readings_of(gathering)
  is_too_low = List.filled_by(readings.size, at => survey.may_be_too_low(at))
  too_slow = too_slow_parts(tones, is_too_low)
  is_dead = drops_out
    or not any at, tone in tones { readings[at] is :peak(_, _) and not too_slow.has(tone.part) }

  (bearings, unexplained) = match_bearings(bearing_tones, speed.rpm, gathering, readings)
  gears = parts_of(tones).filter(part => part is :driver(_) | :driven(_))
  bearing_peaks = bearings.flat_map(it => it.peaks()).map(it => it.vibration)
  sidebands = gears.map(gear => sidebands_of(gear, survey, tones, readings, bearing_peaks))
  Analysis {
    rpm: speed.rpm,
    tolerance: speed.tolerance,
    resolution: survey.spectrum.resolution,
    frequencies,
    is_too_low,
    readings,
    bearings,
    sidebands,
    is_dead,
    unexplained: copy unexplained.first_items(max_unexplained),
    unexplained_count: unexplained.size,
    lines: survey.placed.map(it => Line.of(it)),
    meshes: positions_of_meshes(tones),
    even_limit: survey.even_limit,
  }
}

fn positions_of_meshes(tones: [Tone]) -> List<Int> {
  var found = List<Int>()
  for at, tone in tones {
    if tone.part is :mesh(_) and tone.is_main { found.push(at) }
  }

  found
}

// The bearings have no say in these.
fn readings_of(gathering: Gathering) -> List<Reading> {
  spec matches = gathering.survey.matches
  claim result.size == gathering.survey.scale.tones.size
  claim every at, reading in result {
    match reading {
      :peak(_, span) => matches[at]?.span is some(matched) and span.covers(matched)
      :quiet(_) =>
        matches[at] is none and gathering.survey.spectrum.can_hear(gathering.survey.scale.tones[at])
      :unheard => matches[at] is none
    }
  }

  survey = gathering.survey
  var readings = List<Reading>()
  for at in 0..survey.scale.tones.size {
    readings.push(match gathering.vibration(at) {
      some((vibration, span)) => :peak(with_doubts(survey, at, vibration), span)
      none if survey.can_hear(at) => :quiet(noise_at(survey, at))
      none => :unheard
    })
  }

  readings
}

// Returns the bearings' readings, and the free peaks that fit none of them, strongest first.
fn match_bearings(
  tones: [Frozen<Tone>],
  rpm: Rpm,
  gathering: Gathering,
  readings: [Reading],
) -> (List<BearingReading>, List<Vibration>) {
  claim result.0.size == tones.size
  claim every at, found in result.0 {
    identical(found.tone, tones[at])
      and found.window.frequency == tones[at].frequency(rpm)
      and is_matched(found, gathering.survey.tolerance, gathering.survey.scale.resolution, readings)
  }

  claim every peak in result.1 {
    every found in result.0 { not found.window.fit.meets(peak.extent) }
  }

  free = gathering.free()
  windows = tones.map(tone => Window.of(tone, rpm, gathering.survey))
  unexplained = free.filter(peak => not is_a_bearings(peak, windows)).map(peak => peak.whole)
  (
    read_bearings(tones, windows, gathering, free, readings),
    unexplained.sorted_by(peak => -peak.amplitude),
  )
}

// Whether a bearing's tone fits all that its slip and the tolerance allow, and has a peak of the
// train's if it fits one.
pub spec fn is_matched(
  found: BearingReading,
  tolerance: TolerancePercent,
  resolution: Int,
  readings: [Reading],
) -> Bool {
  opaque
  units = tolerance.units + found.tone.slip.units
  found.window.reach.covers(found.window.fit)
    and (every peak: Int {
      if fits_within(units, found.window.frequency, peak, resolution) { found.window.fit.has(peak) }
    })
    and every reading in readings {
      if reading is :peak(peak, _) and found.window.fit.meets(peak.extent) {
        found.train is not none
      }
    }
}

pub spec fn is_too_slow(part: Part, tones: [Tone], is_too_low: [Bool]) -> Bool {
  any at, tone in tones {
    tone.part == part and tone.is_main and is_too_low.get(at) == true
  }
}

// Returns the parts that have a main tone below what the recording hears.
pub fn too_slow_parts(tones: [Tone], is_too_low: [Bool]) -> List<Part> {
  require tones.size == is_too_low.size
  claim every part: Part { result.has(part) == is_too_slow(part, tones, is_too_low) }

  var parts = List<Part>()
  for at, tone in tones {
    if tone.is_main and is_too_low[at] { parts.push_unique(tone.part) }
  }

  parts
}

fn with_doubts(survey: Survey, at: Int, found: Vibration) -> Vibration {
  may_be_another =
    not survey.can_hear(at) or (survey.fitting(at).size > 1 and not survey.is_spread(at))
  doubted = Vibration { ..found, may_be_another }
  if survey.may_be_too_high(at) { doubted.allowing_for_its_mirror() } else { doubted }
}

fn noise_at(survey: Survey, at: Int) -> Noise {
  frequency = survey.scale.tones[at]
  noise = Noise.of(survey.spectrum.threshold(frequency), survey.leftover(at))
  if survey.movement is not :moved { return noise }

  // A vibration on the slope of a neighbor's smear has no summit of its own.
  Noise { ..noise, most: max(noise.most, survey.spectrum.highest(frequency, survey.leeway_at(at))) }
}
