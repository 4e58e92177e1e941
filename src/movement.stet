// Lays a recording's peaks beside a train's tones, and judges from them whether the speed moved.
import ./analysis { TolerancePercent }
import ./matching { Band, Scale, Span }
import ./spectrum {
  Leftover, max_frequency, Nanohertz, nanohertz_per_hertz, Peak, peak_to_noise, Spectrum,
}

// The speed is taken to swing up and down at most once a second.
pub const fastest_swing = nanohertz_per_hertz

// 100%, in a tolerance's units.
pub const full_speed = 100_000

// A peak is loud enough to vouch for the speed if it's this many times the noise.
pub const loud_to_noise = 30.0

// Unless a side peak is this many times the noise, noise alone can give it a beat.
const clear_beat_to_noise = 10.0

// How many of the peaks beside a tone's are tried for a sign of a swing.
const max_neighbors = 4

// This many of the peaks that a tone fits may be from outside the train, as a hum is, and so be no
// sign of movement.
const max_outsiders = 1

// A sharp peak's power is the square of its height, but the two are measured in different ways. So
// it may seem to have up to this many times as much.
const sharp_power_margin = 1.15

// `span` has the tones that the peak may be from, if any fits it.
pub data Placed { peak: Peak, band: Band, span: Span? }

pub fn Placed.tones(self) -> Span { @span else panic("a tone was matched to this peak") }

pub type Movement =
  | even      // Each peak is a vibration of its own.
  | doubtful  // So it seems, but a swing that kept step with a shaft may have changed some.
  | moved

pub data Survey {
  spectrum: Spectrum,
  scale: Scale,
  tolerance: TolerancePercent,
  placed: List<Placed>,    // Every peak, lowest first.
  matches: List<Placed?>,  // Each tone's strongest peak.
  movement: Movement = :even,
  even_limit: Int = 0,  // No tone below this frequency is smeared.
}

pub fn Survey.of(
  take spectrum: Spectrum,
  tones: [Nanohertz],
  tolerance: TolerancePercent,
) -> Survey {
  claim result.scale.tones == tones and result.matches.size == tones.size
  claim result.tolerance == tolerance
  claim identical(result.spectrum, old spectrum)
    and result.scale.resolution == result.spectrum.resolution

  // These carry `Scale.match_tones`'s claims over to the spectrum's peaks.
  claim every a in 0..tones.size {
    every b in 0..tones.size {
      if result.scale.are_too_close(a, b) and result.matches[a] is some(found) {
        found.span is some(span) and span.has(b) and result.matches[b] is not none
      }
    }
  }

  claim every at, tone in tones {
    every peak in (old spectrum).peaks {
      if fits(tone, peak.frequency, result.scale.resolution, tolerance) {
        result.matches[at] is not none
      }
    }
  }

  claim every at, entry in result.matches {
    (entry is not none)
      == any peak in (old spectrum).peaks { may_have_made(result.scale, at, peak, tolerance) }
  }

  claim every at, entry in result.matches {
    if entry is some(found) {
      any peak in (old spectrum).peaks {
        sources_of(result.scale, peak, tolerance) is some(span)
          and span.has(at)
          and found.span == span
      }
    }
  }

  scale = Scale { tones: copy tones, resolution: spectrum.resolution }
  all = spectrum.peaks.map(peak => {
    band = band_of(peak.frequency, scale.resolution, tolerance)
    Placed { peak, band, span: scale.candidates(band) }
  })

  matches = scale.match_tones(all.map(it => it.band)).map(entry => entry.map(it => all[it.peak]))
  placed = all.sorted_by(it => it.peak.frequency)
  var survey = Survey { spectrum, scale, tolerance, placed, matches }
  survey.movement = survey.find_movement()
  if survey.movement is :even { survey.even_limit = survey.find_even_limit() }
  survey
}

// Noise or a neighbor can shift a tone's peak by half the resolution, and the speed by the
// tolerance's share of the tone.
pub spec fn fits(tone: Int, peak: Int, resolution: Int, tolerance: TolerancePercent) -> Bool {
  100_000 * ((peak - tone).abs() - resolution / 2) <= tone * tolerance.units
}

// A slow motor lowers a tone by a share of the tone, which is more than that share of its peak. So
// the band reaches further up than down.
pub fn band_of(peak: Nanohertz, resolution: Nanohertz, tolerance: TolerancePercent) -> Band {
  claim every tone: Nanohertz { result.has(tone) == fits(tone, peak, resolution, tolerance) }

  (slowest, fastest) = (full_speed - tolerance.units, full_speed + tolerance.units)
  lowest = i128(max(peak - resolution / 2, 0)) * full_speed
  highest = i128(peak + resolution / 2) * full_speed
  Band {
    low: Int((lowest + fastest - 1) / fastest),
    high: if slowest == 0 {
      max_frequency
    } else {
      Int(min(highest / slowest, i128(max_frequency)))
    },
  }
}

// Returns the tones that fit a peak, or are linked to one that does by steps too small to resolve.
pub fn sources_of(scale: Scale, peak: Peak, tolerance: TolerancePercent) -> Span? {
  scale.candidates(band_of(peak.frequency, scale.resolution, tolerance))
}

pub fn may_have_made(scale: Scale, at: Int, peak: Peak, tolerance: TolerancePercent) -> Bool {
  sources_of(scale, peak, tolerance) is some(span) and span.has(at)
}

// An error in the motor's speed shifts each tone in proportion to its frequency.
pub fn leeway(frequency: Nanohertz, tolerance: TolerancePercent) -> Nanohertz {
  Int(i128(frequency) * tolerance.units / full_speed)
}

// Returns the furthest apart that a swing's side peaks can seem. They're its rate apart, and noise
// or a neighbor can move one by half the resolution.
pub fn swing_step(resolution: Nanohertz) -> Int { fastest_swing + resolution / 2 }

pub fn Survey.leeway_at(self, at: Int) -> Nanohertz { leeway(@scale.tones[at], @tolerance) }

// Whether the recording would show a tone at any speed within the tolerance.
pub fn Survey.can_hear(self, at: Int) -> Bool {
  not @may_be_too_low(at) and not @may_be_too_high(at)
}

pub fn Survey.may_be_too_low(self, at: Int) -> Bool {
  @is_too_low_within(@scale.tones[at], @leeway_at(at))
}

pub fn Survey.may_be_too_high(self, at: Int) -> Bool {
  @is_too_high_within(@scale.tones[at], @leeway_at(at))
}

// At the slowest speed, it's enough that the tone can still be told from its own harmonics.
pub fn Survey.is_too_low_within(self, frequency: Nanohertz, reach: Int) -> Bool {
  @spectrum.is_too_low(frequency) or frequency - reach <= @scale.resolution
}

pub fn Survey.is_too_high_within(self, frequency: Nanohertz, reach: Int) -> Bool {
  @spectrum.is_too_high(frequency + reach)
}

pub fn Survey.can_smear(self, at: Int) -> Bool { @can_smear_frequency(@scale.tones[at]) }

// A tone that can't gain or lose half a cycle in the whole recording keeps to one sharp peak.
fn Survey.can_smear_frequency(self, frequency: Nanohertz) -> Bool {
  leeway(frequency, @tolerance) >= @scale.resolution.ceil_div(12)
}

// Whether the train's own tones show that the speed was even enough for this frequency.
pub fn Survey.is_even_at(self, frequency: Nanohertz) -> Bool { frequency < @even_limit }

// Whether all the peaks that a tone fits are taken as one vibration.
pub fn Survey.is_spread(self, at: Int) -> Bool { @movement is :moved and @can_smear(at) }

// Returns the peaks that a tone fits, lowest first.
pub fn Survey.fitting(self, at: Int) -> [Placed] { @fitting_frequency(@scale.tones[at]) }

pub fn Survey.fitting_frequency(self, frequency: Nanohertz) -> [Placed] {
  start = @placed.partition_point(it => it.band.high < frequency)
  @placed[start..@placed.partition_point(it => it.band.low <= frequency)]
}

// Returns the power that a tone may have outside its peaks, if it's smeared too thin to show.
pub fn Survey.leftover(self, at: Int) -> Leftover {
  @leftover_within(@scale.tones[at], @leeway_at(at))
}

pub fn Survey.leftover_within(self, frequency: Nanohertz, reach: Int) -> Leftover {
  if not @can_smear_frequency(frequency) or @is_even_at(frequency) {
    return Leftover { power: 0.0, margin: 0.0 }
  }

  @spectrum.leftover(frequency, reach + @scale.resolution / 2)
}

fn Survey.find_movement(self) -> Movement {
  if any at in 0..@scale.tones.size { @can_smear(at) and @is_smeared(at) } { return :moved }

  // A swing's side peaks grow with a tone's frequency. If they don't show where they'd be tallest,
  // then what looks like them elsewhere is a gear's sidebands.
  exposures = List.filled_by(@scale.tones.size, at => {
    F64(@scale.tones[at]) * (@fitting(at).map(it => it.peak.amplitude).max() else 0.0)
  })

  highest = exposures.max() else return :even

  // If even there they may be lost among other peaks, a swing elsewhere is still a possibility.
  is_settled = any at, exposure in exposures {
    2.0 * exposure >= highest and @tallest(at) is some(own) and @side_peaks(at, own).is_empty()
  }

  var found = Movement.even
  for at, exposure in exposures {
    is_exposed = 2.0 * exposure >= highest
    if not is_exposed and (is_settled or found is :doubtful) { continue }
    match @swing_at(at) {
      :moved if is_exposed => return :moved
      :moved | :doubtful => found = :doubtful
      :even => {}
    }
  }

  found
}

fn Survey.tallest(self, at: Int) -> Placed? { @fitting(at).max_by(it => it.peak.amplitude) }

// A tone that's loud and all in one sharp peak shows the speed to be even enough for any tone of up
// to twice its frequency.
fn Survey.find_even_limit(self) -> Int {
  for at, tone in reverse @scale.tones {
    power = @fitting(at).sum(it => it.peak.power)
    is_sharp = @fitting(at).any(it => {
      it.peak.amplitude > loud_to_noise * it.peak.noise
        and not is_broad(it.peak)
        and it.peak.power > 0.9 * power
    })

    if is_sharp { return 2 * tone }
  }

  0
}

// Whether a tone fits more peaks, or a broader one, than the tones near it and an outsider explain.
fn Survey.is_smeared(self, at: Int) -> Bool {
  reach = 2 * (@leeway_at(at) + @scale.resolution)
  near = @scale.tones.count(tone => (tone - @scale.tones[at]).abs() <= reach)
  @fitting(at).size > near + max_outsiders
    or @fitting(at).any(it => is_broad(it.peak, @blend_size(it.tones())))
    or not @suit_one_speed(@fitting(at))
}

// Where tones crowd together, there's one for each of a swing's side peaks. But at an even speed
// they're all off by the same share, so this looks for one that accounts for all but an outsider.
fn Survey.suit_one_speed(self, pieces: [Placed]) -> Bool {
  tallest = pieces.max_by(it => it.peak.amplitude) else return true
  @scale.tones.filter(tone => tallest.band.has(tone)).any(source => {
    slowness = F64(source) / F64(tallest.peak.frequency)
    pieces.count(it => not @has_tone_near(F64(it.peak.frequency) * slowness)) <= max_outsiders
  })
}

fn Survey.has_tone_near(self, frequency: F64) -> Bool {
  slack = F64(@scale.resolution) / 2.0
  next = @scale.tones.partition_point(tone => F64(tone) < frequency - slack)
  @scale.tones.get(next) is some(tone) and F64(tone) <= frequency + slack
}

// Tones that are too close to resolve make one broad peak, even at an even speed.
fn Survey.blend_size(self, span: Span) -> Int {
  var size = 1
  for at in span.start + 1..span.end {
    if 0 < @scale.tones[at] - @scale.tones[at - 1] <= @scale.resolution { size += 1 }
  }

  size
}

// Whether a peak holds more power than this many sharp ones of its height, with their noise.
pub fn is_broad(peak: Peak, sharp_peaks: Int = 1) -> Bool {
  // The noise under a peak counts toward its power. It can't come to as much as a peak of its own.
  of_noise = peak_to_noise.powi(2) * peak.noise.powi(2)
  peak.power > sharp_power_margin * F64(sharp_peaks) * peak.amplitude.powi(2) + of_noise
}

fn Survey.around(self, own: Placed, reach: Int) -> [Placed] {
  start = @placed.partition_point(it => it.peak.frequency < own.peak.frequency - reach)
  @placed[start..@placed.partition_point(it => it.peak.frequency <= own.peak.frequency + reach)]
}

// Returns the peaks that are near enough to a tone's own, and small enough, to be a swing's.
fn Survey.side_peaks(self, at: Int, own: Placed) -> List<Placed> {
  @around(own, swing_step(@scale.resolution)).filter(side => {
    gap = (side.peak.frequency - own.peak.frequency).abs()
    gap > 0 and side.peak.amplitude <= own.peak.amplitude * min(F64(@leeway_at(at)) / F64(gap), 1.0)
  })
}

// A swing that's quick for its depth leaves a tone's peak sharp, and adds small ones on both sides.
fn Survey.swing_at(self, at: Int) -> Movement {
  own = @tallest(at) else return :even
  small_enough = @side_peaks(at, own)
  var found = Movement.even
  for side in small_enough.sorted_by(it => -it.peak.amplitude).first_items(max_neighbors) {
    beat = @spectrum.beat(own.peak, side.peak)
    has_swung = match beat {
      :present | :partial => @is_misplaced(own, side, small_enough)
      :absent => true
      :masked => side.span is not none  // In doubt, it mustn't be blamed on that tone alone.
    }

    if has_swung { return :moved }
    is_faint = side.peak.amplitude < clear_beat_to_noise * side.peak.noise
    if beat is :partial | :masked or is_faint or @may_borrow_beat(own, side) { found = :doubtful }
  }

  found
}

// Whether a louder peak, other than this one's opposite, beats at a rate too near to tell apart.
fn Survey.may_borrow_beat(self, own: Placed, side: Placed) -> Bool {
  gap = (side.peak.frequency - own.peak.frequency).abs()
  @around(own, gap + @scale.resolution).any(it => {
    other = (it.peak.frequency - own.peak.frequency).abs()
    it.peak.amplitude > side.peak.amplitude
      and other > 0
      and @scale.resolution / 4 < (other - gap).abs() <= @scale.resolution
  })
}

// Other vibrations can lend a side peak their beat. It still shows a swing if it fits a tone but is
// not where an even speed would put that, or fits none but mirrors a peak that does.
fn Survey.is_misplaced(self, own: Placed, side: Placed, others: [Placed]) -> Bool {
  (gap, slack) = (side.peak.frequency - own.peak.frequency, @scale.resolution / 4)
  span = side.span else return others.any(it => {
    it.span is not none and (own.peak.frequency - it.peak.frequency - gap).abs() <= slack
  })

  // A peak within the tone's own tolerance blames nobody else, and a blend's peak can be anywhere.
  if span.start < own.tones().end and own.tones().start < span.end { return false }
  if @blend_size(own.tones()) > 1 or @blend_size(span) > 1 { return false }
  not any source in own.tones().start..own.tones().end {
    @scale.tones[span.start..span.end].any(it => (it - @scale.tones[source] - gap).abs() <= slack)
  }
}
