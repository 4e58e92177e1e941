// Defines what the readings of the train's own tones show, for any claim that needs it. None of
// this runs. Some of it has the names of src/levels.stet and looks like a copy, but it spells out
// its own rules and numbers so that a slip in the code can't change both.
import ./analysis { Analysis, Reading }
import ./matching { Span }
import ./tones { Tone }
import ./vibrations { Vibration }

// ## One reading

pub spec fn reading_of(analysis: Analysis, at: Int) -> Reading {
  analysis.readings.get(at) else :unheard
}

pub spec fn is_heard(analysis: Analysis, at: Int) -> Bool {
  reading_of(analysis, at) is not :unheard
}

pub spec fn has_peak(analysis: Analysis, at: Int) -> Bool {
  reading_of(analysis, at) is :peak(_, _)
}

// Whether any speed within the tolerance puts one of the train's own tones within the resolution of
// a peak.
pub spec fn is_near(analysis: Analysis, at: Int, peak: Vibration) -> Bool {
  analysis.frequencies.get(at) is some(tone)
    and 100_000 * ((tone - peak.frequency).abs() - analysis.resolution)
      <= tone * analysis.tolerance.units
}

// The most that a tone could have been.
pub spec fn most_alone(analysis: Analysis, at: Int) -> F64 {
  match reading_of(analysis, at) {
    :peak(peak, _) => peak.most
    :quiet(noise) => noise.most
    :unheard => F64.infinity()
  }
}

// The least that its peak could have been, if that was only from tones in `span`.
pub spec fn least_shared(analysis: Analysis, at: Int, span: Span) -> F64 {
  if reading_of(analysis, at) is :peak(peak, former)
      and span.covers(former)
      and not peak.may_be_another {
    peak.least
  } else {
    0.0
  }
}

// The same, if those were all of its own part, and so was any other in `span` that had a peak.
pub spec fn least_own(tones: [Tone], analysis: Analysis, at: Int, span: Span) -> F64 {
  is_own = reading_of(analysis, at) is :peak(_, former) and every other, tone in tones {
    if former.has(other) or (span.has(other) and has_peak(analysis, other)) {
      tones.get(at)?.part == tone.part
    }
  }

  if is_own { least_shared(analysis, at, span) } else { 0.0 }
}

// A hum's size clears no peak.
pub spec fn unless_a_hum(analysis: Analysis, at: Int, least: F64) -> F64 {
  if reading_of(analysis, at) is :peak(peak, _) and peak.is_hum { 0.0 } else { least }
}

// The least of a peak that was its part's alone, or else the least that would have shown.
pub spec fn own_or_threshold(tones: [Tone], analysis: Analysis, at: Int) -> F64 {
  match reading_of(analysis, at) {
    :peak(peak, span) => max(least_own(tones, analysis, at, span), 6.0 * peak.noise)
    :quiet(noise) => noise.threshold
    :unheard => 0.0
  }
}

// ## Growth between readings

// The least that it can be now is 1.5 times the most that it could have been.
pub spec fn has_risen_since(at: Int, recent: Analysis, past: Analysis) -> Bool {
  is_heard(past, at)
    and reading_of(recent, at) is :peak(now, _)
    and now.least >= 1.5 * most_alone(past, at)
}

pub spec fn is_short_of_a_rise(now: F64, was: F64) -> Bool {
  opaque
  now < 1.5 * was
}

// The most that its peak can be now is under 1.5 times the least that it was.
pub spec fn peak_has_held_since(at: Int, recent: Analysis, past: Analysis) -> Bool {
  is_heard(past, at)
    and reading_of(recent, at) is :peak(now, span)
    and not now.may_be_another
    and is_short_of_a_rise(now.most, unless_a_hum(past, at, least_shared(past, at, span)))
}

// Either a peak that was its part's alone has held, or it has none and the noise is too low to hide
// a rise.
pub spec fn has_held_since(tones: [Tone], at: Int, recent: Analysis, past: Analysis) -> Bool {
  match (reading_of(recent, at), reading_of(past, at)) {
    (:unheard, _) | (_, :unheard) => false
    (:peak(now, span), _) => {
      not now.may_be_another
        and is_short_of_a_rise(now.most, unless_a_hum(past, at, least_own(tones, past, at, span)))
    }
    (:quiet(noise), _) => is_short_of_a_rise(noise.most, own_or_threshold(tones, past, at))
  }
}

// Whether a tone leaves its part steady. A main one has to have held. Any other may instead be
// unheard now, have stayed under the noise, or share a peak that has held.
pub spec fn is_cleared(tones: [Tone], at: Int, recent: Analysis, earlier: [Analysis]) -> Bool {
  if any past in earlier { has_held_since(tones, at, recent, past) } { return true }
  tones.get(at)?.is_main == false and is_let_off(at, recent, earlier)
}

pub spec fn is_let_off(at: Int, recent: Analysis, earlier: [Analysis]) -> Bool {
  if not is_heard(recent, at) { return true }
  if has_peak(recent, at) {
    any past in earlier { peak_has_held_since(at, recent, past) }
  } else {
    every past in earlier { not has_peak(past, at) }
  }
}

pub spec fn has_unshared_peak(tones: [Tone], analysis: Analysis, at: Int) -> Bool {
  reading_of(analysis, at) is :peak(peak, span) and not peak.is_hum and every other, tone in tones {
    if span.has(other) and has_peak(analysis, other) { tones.get(at)?.part == tone.part }
  }
}

// Whether this is the oldest recording in which a tone had a peak that no other part shared, and
// that wasn't a hum.
pub spec fn is_first(tones: [Tone], at: Int, earlier: [Analysis], position: Int) -> Bool {
  0 <= position < earlier.size
    and has_unshared_peak(tones, earlier[position], at)
    and every older in 0..position { not has_unshared_peak(tones, earlier[older], at) }
}

// The least that it can be now is twice the most that it could have been.
pub spec fn has_doubled_since(at: Int, latest: Analysis, past: Analysis) -> Bool {
  is_heard(past, at)
    and reading_of(latest, at) is :peak(now, _)
    and now.least >= 2.0 * most_alone(past, at)
}

pub spec fn is_short_of_double(now: F64, was: F64) -> Bool {
  opaque
  now < 2.0 * was
}

// Whether a tone was heard, and the most that it can be now is twice the least that it was.
pub spec fn may_have_doubled(tones: [Tone], at: Int, latest: Analysis, past: Analysis) -> Bool {
  match reading_of(latest, at) {
    :peak(now, span) => {
      now.may_be_another
        or not is_short_of_double(now.most, unless_a_hum(past, at, least_shared(past, at, span)))
    }
    :quiet(noise) => not is_short_of_double(noise.most, own_or_threshold(tones, past, at))
    :unheard => false
  }
}

// It had a peak. Now it's heard, and the most that its peak can be, or else the least that would
// have shown, is under a quarter of that.
pub spec fn has_vanished_since(at: Int, recent: Analysis, past: Analysis) -> Bool {
  reading_of(past, at) is :peak(was, _) and match reading_of(recent, at) {
    :peak(now, _) => recent.is_too_low.get(at) == false and 4.0 * now.most < was.amplitude
    :quiet(noise) => 4.0 * noise.threshold < was.amplitude
    :unheard => false
  }
}

// ## Readings and the true level

// This takes in every level that 32-bit samples can have, and keeps the arithmetic from
// overflowing.
pub spec fn is_measurable(level: F64) -> Bool { 1e-50 <= level <= 1e50 }

// Whether a reading leaves room for a vibration this strong. This and the next allow an eighth for
// error, since a sharp peak's least and most are the same, and no measurement is exact.
pub spec fn is_not_understated(level: F64, analysis: Analysis, at: Int) -> Bool {
  0.875 * level <= most_alone(analysis, at)
}

// Whether a reading doesn't insist on more than this.
pub spec fn is_not_overstated(level: F64, analysis: Analysis, at: Int) -> Bool {
  if reading_of(analysis, at) is :peak(peak, _) { peak.least <= 1.125 * level }
}

pub proof fn same_level_has_not_risen(level: F64, at: Int, recent: Analysis, past: Analysis) {
  claim if is_measurable(level)
      and is_not_understated(level, past, at)
      and is_not_overstated(level, recent, at) {
    not has_risen_since(at, recent, past) and not has_doubled_since(at, recent, past)
  }
}

pub proof fn doubled_level_has_not_held(
  level: F64,
  tones: [Tone],
  at: Int,
  recent: Analysis,
  past: Analysis,
) {
  claim if is_measurable(level)
      and is_not_overstated(level, past, at)
      and has_peak(recent, at)
      and is_not_understated(2.0 * level, recent, at) {
    not has_held_since(tones, at, recent, past) and not peak_has_held_since(at, recent, past)
  }

  if reading_of(recent, at) is :peak(now, span) {
    doubling_is_a_rise(level, unless_a_hum(past, at, least_shared(past, at, span)), now.most)
  }
}

pub proof fn doubling_is_a_rise(level: F64, least: F64, most: F64) {
  claim if is_measurable(level) and least <= 1.125 * level and 0.875 * (2.0 * level) <= most {
    not is_short_of_a_rise(most, least)
  }
}
