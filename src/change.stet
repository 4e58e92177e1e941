// The rules for whether a vibration has risen or held, given the bounds on it now and before.
import ./bounds { is_short_of_a_rise, is_short_of_double }
import ./vibrations { Vibration }

// A tone has risen if it's this many times its baseline.
const rise_factor = 1.5

// The baseline follows slow wear up, so a tone has also risen if it's this many times its first
// level.
const creep_factor = 2.0

// Either way, it has to have gained this many times the noise, which can overstate a faint peak by
// half.
const gain_to_noise = 4.0

pub data Rise { amplitude: F64, baseline: F64 }

pub type Change =
  | rose(Rise)
  | held
  | may_have_risen  // It has had a peak, and the recordings leave room for that to have risen.
  | unclear         // It isn't heard now, stayed under the noise, or shares a peak that has held.

// The most and the least that a recent peak was in an earlier recording, and how much of that was
// certainly from its own part.
pub data Former { most: F64, least_shared: F64, least_own: F64 }

// A recording often gives only bounds on a tone, which may be under the noise or share its peak. So
// a rise is measured from the most that it could have been, and holding steady from the least.
pub fn change_of_peak(peak: Vibration, formers: [Former]) -> Change {
  require not formers.is_empty()
  claim any was in formers { (result is :rose(_)) == is_rise(peak, was.most, 1.5) }
  claim if result is not :rose(_) {
    any was in formers { (result is :held) == has_held(peak, was.least_own) }
  }

  claim if result is :unclear {
    any was in formers { has_held(peak, was.least_shared) }
  }

  most = baseline(formers.map(it => it.most))
  if is_rise(peak, most, rise_factor) {
    return :rose(Rise { amplitude: peak.amplitude, baseline: most })
  }

  if has_held(peak, baseline(formers.map(it => it.least_own))) { return :held }
  if has_held(peak, baseline(formers.map(it => it.least_shared))) {
    :unclear
  } else {
    :may_have_risen
  }
}

// Judges a tone that has no peak, and that the noise could hide at up to `most`. `levels` has its
// level in each earlier recording that heard it, and `seen` in just those where it had a peak.
pub fn change_of_silence(most: F64, levels: [F64], seen: [F64]) -> Change {
  require not levels.is_empty()
  claim result is not :rose(_)
  claim if result is :unclear { seen.is_empty() }
  claim if result is :held {
    (any level in levels { is_short_of_a_rise(most, level) })
      and (seen.is_empty() or any level in seen { is_short_of_a_rise(most, level) })
  }

  claim if result is not :held {
    (any level in levels { not is_short_of_a_rise(most, level) })
      or any level in seen { not is_short_of_a_rise(most, level) }
  }

  is_low = is_under_a_rise(most, baseline(levels))
  if seen.is_empty() {
    return if is_low { :held } else { :unclear }
  }

  // Noisy recordings mustn't outvote the ones that measured it.
  if is_low and is_under_a_rise(most, baseline(seen)) { :held } else { :may_have_risen }
}

// These two judge a tone against its first level.
pub fn creep_of_peak(peak: Vibration, first: Former) -> Change {
  claim (result is :rose(_)) == is_rise(peak, first.most, 2.0)
  claim if result is not :rose(_) {
    (result is :may_have_risen)
      == (peak.may_be_another or not is_short_of_double(peak.most, first.least_shared))
  }

  if is_rise(peak, first.most, creep_factor) {
    return :rose(Rise { amplitude: peak.amplitude, baseline: first.most })
  }

  if peak.may_be_another or not is_under_double(peak.most, first.least_shared) {
    return :may_have_risen
  }

  if is_under_double(peak.most, first.least_own) { :held } else { :unclear }
}

pub fn creep_of_silence(most: F64, first: F64) -> Change {
  claim result is :held | :may_have_risen
  claim (result is :held) == is_short_of_double(most, first)

  if is_under_double(most, first) { :held } else { :may_have_risen }
}

pub fn is_rise(peak: Vibration, former: F64, factor: F64) -> Bool {
  claim result == (peak.least >= factor * former and peak.amplitude - former >= 4.0 * peak.noise)

  peak.least >= factor * former and peak.amplitude - former >= gain_to_noise * peak.noise
}

// A rise over one level is a rise over any lower one.
pub proof fn is_above_any_lower(now: F64, high: F64, low: F64) {
  claim if now >= 1.5 * high and high >= low { now >= 1.5 * low }
  claim if now >= 2.0 * high and high >= low { now >= 2.0 * low }
}

pub fn may_be_a_rise(peak: Vibration, former: F64) -> Bool { peak.least >= rise_factor * former }

pub fn has_held(peak: Vibration, former: F64) -> Bool {
  claim result == (not peak.may_be_another and is_short_of_a_rise(peak.most, former))

  not peak.may_be_another and is_under_a_rise(peak.most, former)
}

fn is_under_a_rise(now: F64, former: F64) -> Bool {
  claim result == is_short_of_a_rise(now, former)

  now < rise_factor * former
}

pub fn is_under_double(now: F64, first: F64) -> Bool {
  claim result == is_short_of_double(now, first)

  now < creep_factor * first
}

// Returns the lowest of three medians. The older half of the levels shows up slow wear, and the
// newer shows wear since a repair. The whole outvotes a loud one in the middle, which is in both.
pub fn baseline(levels: [F64]) -> F64 {
  claim any level in levels { identical(result, level) }

  half = levels.size.ceil_div(2)
  (older, newer) = (median(levels.first_items(half)), median(levels.last_items(half)))
  lower(lower(older, newer), median(levels))
}

fn lower(first: F64, second: F64) -> F64 {
  if first < second { first } else { second }
}

// Of an even number, it's the higher of the middle two. The spectrum's version is faster on its
// many bins, but the prover can't follow that one.
fn median(levels: [F64]) -> F64 {
  require not levels.is_empty()
  claim any level in levels { identical(result, level) }

  levels.sorted()[levels.size / 2]
}
