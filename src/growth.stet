// Judges whether one tone is stronger in a recent recording than it was in earlier ones.
import ./analysis { Analysis, Reading }
import ./bounds { has_held_since, has_peak, has_risen_since, is_heard, peak_has_held_since }
import ./carried
import ./change {
  Change, change_of_peak, change_of_silence, creep_of_peak, creep_of_silence, Former, is_rise,
}
import ./matching { Span }
import ./shift { at_given_speed, would_spill_into }
import ./spectrum { Nanohertz, peak_to_noise }
import ./tones { Tone }
import ./vibrations { Vibration }

pub fn change_in(tones: [Tone], at: Int, recent: Analysis, earlier: [Analysis]) -> Change {
  // Nothing rises or holds unless it was heard both then and now, and there's no rise without a
  // peak.
  claim if result is :rose(_) | :held {
    is_heard(recent, at) and any past in earlier { is_heard(past, at) }
  }

  claim if result is :rose(_) { has_peak(recent, at) }

  // Each judgment is borne out by the levels in an earlier recording.
  claim if result is :rose(_) {
    any past in earlier { has_risen_since(at, recent, past) }
  }

  claim if result is :held {
    any past in earlier { has_held_since(tones, at, recent, past) }
  }

  // Once a tone has had a peak, earlier noise isn't enough to clear its silence.
  claim if result is :held
      and not has_peak(recent, at)
      and any past in earlier { has_peak(past, at) } {
    any past in earlier {
      has_peak(past, at) and has_held_since(tones, at, recent, past)
    }
  }

  // A tone that has had a peak is only let off if that peak has held.
  claim if result is :unclear { bounds.is_let_off(at, recent, earlier) }

  // What every earlier recording bears out isn't left in doubt.
  claim if earlier.size > 0 and every past in earlier { has_held_since(tones, at, recent, past) } {
    result is :held | :rose(_)
  }

  claim if earlier.size > 0 and recent.readings.get(at) is some(:peak(peak, span)) {
    if every past in earlier {
      is_heard(past, at) and is_rise(peak, ceiling(at, peak, span, recent, past), 1.5)
    } {
      result is :rose(_)
    }
  }

  heard = positions_that_heard(earlier, at)
  if heard.is_empty() {
    return if recent.readings[at] is :peak(_, _) { :may_have_risen } else { :unclear }
  }

  match recent.readings[at] {
    :unheard => :unclear
    :quiet(noise) => {
      seen = positions_with_a_peak(earlier, at)
      change_of_silence(
        noise.most,
        heard.map(past => level_of(tones, earlier[past], at)),
        seen.map(past => level_of(tones, earlier[past], at)),
      )
    }
    :peak(peak, span) => {
      change_of_peak(peak, heard.map(past => former(tones, at, peak, span, recent, earlier[past])))
    }
  }
}

// Judges a tone against its first level, or returns none if it has never had a peak to itself.
pub fn creep_in(tones: [Tone], at: Int, latest: Analysis, earlier: [Analysis]) -> Change? {
  claim (result is none) == every past in earlier { not bounds.has_unshared_peak(tones, past, at) }
  claim every position, past in earlier {
    if bounds.is_first(tones, at, earlier, position) {
      result is some(change) and identical(change, change_since(tones, at, latest, past))
    }
  }

  claim if result is some(:rose(_)) {
    any position, past in earlier {
      bounds.is_first(tones, at, earlier, position) and bounds.has_doubled_since(at, latest, past)
    }
  }

  first = try earlier.find_where(past => is_unshared(tones, past, at))
  change_since(tones, at, latest, earlier[first])
}

fn is_unshared(tones: [Tone], past: Analysis, at: Int) -> Bool {
  claim result == bounds.has_unshared_peak(tones, past, at)

  :peak(peak, span) = past.readings[at] else return false
  not peak.is_hum and not any other in span.start..span.end {
    tones[other].part != tones[at].part and past.readings[other] is :peak(_, _)
  }
}

fn change_since(tones: [Tone], at: Int, latest: Analysis, first: Analysis) -> Change {
  proved require has_peak(first, at)
  claim if result is :rose(_) { bounds.has_doubled_since(at, latest, first) }
  claim if result is not :rose(_) {
    (result is :may_have_risen) == bounds.may_have_doubled(tones, at, latest, first)
  }

  claim if latest.readings.get(at) is some(:peak(peak, span)) {
    (result is :rose(_)) == is_rise(peak, ceiling(at, peak, span, latest, first), 2.0)
  }

  match latest.readings[at] {
    :unheard => :unclear
    :quiet(noise) => creep_of_silence(noise.most, level_of(tones, first, at))
    :peak(peak, span) => creep_of_peak(peak, former(tones, at, peak, span, latest, first))
  }
}

fn former(
  tones: [Tone],
  at: Int,
  peak: Vibration,
  span: Span,
  recent: Analysis,
  past: Analysis,
) -> Former {
  claim identical(result.most, ceiling(at, peak, span, recent, past))
  claim identical(result.least, bounds.unless_a_hum(past, at, bounds.shared_limit(past, at, span)))
  claim identical(
    result.own,
    bounds.unless_a_hum(past, at, bounds.own_limit(tones, past, at, span)),
  )
  claim if is_heard(past, at) and peak.least >= 1.5 * result.most {
    peak.least >= 1.5 * bounds.upper_limit(past, at)
  }

  most = ceiling(at, peak, span, recent, past)
  proof is_above_any_lower(peak.least, most, bounds.upper_limit(past, at))
  if past.peak_at(at) is some(was) and was.is_hum { return Former { most, least: 0.0, own: 0.0 } }
  Former { most, least: least_of(past.readings[at], span), own: lower_bound(tones, past, at, span) }
}

pub spec fn all_heard(earlier: [Analysis], at: Int, positions: [Int]) -> Bool {
  every position in positions {
    0 <= position < earlier.size and is_heard(earlier[position], at)
  }
}

pub proof fn is_above_any_lower(now: F64, high: F64, low: F64) {
  claim if now >= 1.5 * high and high >= low { now >= 1.5 * low }
  claim if now >= 2.0 * high and high >= low { now >= 2.0 * low }
}

pub fn positions_that_heard(earlier: [Analysis], at: Int) -> List<Int> {
  claim all_heard(earlier, at, result)
  claim result.is_empty() == every past in earlier { not is_heard(past, at) }

  var found = List<Int>()
  for position, past in earlier {
    if past.readings[at] is not :unheard { found.push(position) }
  }

  found
}

fn positions_with_a_peak(earlier: [Analysis], at: Int) -> List<Int> {
  claim every position in result {
    0 <= position < earlier.size and has_peak(earlier[position], at)
  }

  claim result.is_empty() == every past in earlier { not has_peak(past, at) }

  var found = List<Int>()
  for position, past in earlier {
    if past.readings[at] is :peak(_, _) { found.push(position) }
  }

  found
}

// A tone with no peak of its own counts as the least that could have been detected.
fn level_of(tones: [Tone], past: Analysis, at: Int) -> F64 {
  claim identical(result, bounds.own_level(tones, past, at))

  match past.readings[at] {
    :peak(peak, span) => max(lower_bound(tones, past, at, span), peak_to_noise * peak.noise)
    :quiet(noise) => noise.threshold
    :unheard => panic("a baseline leaves out the recordings that didn't hear its tone")
  }
}

fn most_of(reading: Reading) -> F64 {
  match reading {
    :peak(peak, _) => peak.most
    :quiet(noise) => noise.most
    :unheard => panic("a baseline leaves out the recordings that didn't hear its tone")
  }
}

// Returns the least that a past reading shows of the tones in `span`. A peak that reached beyond
// them may have owed its size to a neighbor.
fn least_of(reading: Reading, span: Span) -> F64 {
  :peak(peak, former) = reading else return 0.0
  if peak.may_be_another { return 0.0 }
  if span.start <= former.start and former.end <= span.end { peak.least } else { 0.0 }
}

// Returns the most that a recent peak could have come to in a past recording.
fn ceiling(at: Int, peak: Vibration, span: Span, recent: Analysis, past: Analysis) -> F64 {
  claim if is_heard(past, at) { result >= bounds.upper_limit(past, at) or result.is_nan() }

  blended = blended_tones(peak, span, recent, past)
  together = upper_bound(past.readings, blended) * cancellation(peak, blended, past)

  // It would have been lost in the sensor's drift, whatever other peak its tones were linked to.
  was_too_low = F64(peak.frequency) < at_given_speed(past.resolution / 2, past, recent)
  most = max(if was_too_low { F64.infinity() } else { together }, most_of(past.readings[at]))
  carried.most_before(peak, most, recent, past)
}

// A short recording blends neighboring vibrations, which mustn't pass for growth. So this returns
// the tones that have or fit the recent peak, and those whose past peak would now spill into it.
fn blended_tones(peak: Vibration, span: Span, recent: Analysis, past: Analysis) -> List<Int> {
  var found = List<Int>()

  // A swing's side peak can fit a tone that its source is just clear of.
  for at in max(span.start - 1, 0)..min(span.end + 1, recent.readings.size) {
    shares_peak = recent.readings[at] is :peak(own, _) and own.frequency == peak.frequency
    would_spill = past.readings[at] is :peak(was, _) and would_spill_into(peak, was, recent, past)
    if shares_peak or peak.band.has(recent.frequencies[at]) or would_spill { found.push(at) }
  }

  found
}

// Tones that a past recording couldn't resolve may have partly canceled in it. So of several that
// a moving speed has now gathered, only what the strongest must have is held against that one.
fn cancellation(peak: Vibration, blended: [Int], past: Analysis) -> F64 {
  var unresolved = 1.0
  for next in 1..blended.size {
    gap = past.frequencies[blended[next]] - past.frequencies[blended[next - 1]]
    if 0 < gap <= past.resolution { unresolved += 1.0 }
  }

  (peak.least / peak.tallest).clamp(1.0, unresolved.sqrt())
}

// Returns the most that these tones could come to if their peaks were blended.
fn upper_bound(readings: [Reading], blended: [Int]) -> F64 {
  var total = Total {}, highest_threshold = 0.0
  for at in blended {
    match readings[at] {
      :peak(peak, _) => total.add(peak)
      :quiet(noise) => highest_threshold = max(highest_threshold, noise.most)
      :unheard => {}
    }
  }

  max(total.most(), highest_threshold)
}

// Adds up peaks, and counts each once however many tones have it.
pub data Total { counted: Map<Nanohertz, F64> = Map() }

// A tone that only shares a smear's peak is given its height, and one that fits it all of it.
pub fn Total.add(edit self, peak: Vibration) {
  @counted[peak.frequency] = max(@counted.get(peak.frequency) else 0.0, peak.most)
}

pub fn Total.most(self) -> F64 { @counted.values().sum() }

// Returns how much vibration at this tone was certainly from its own part.
fn lower_bound(tones: [Tone], past: Analysis, at: Int, span: Span) -> F64 {
  claim identical(result, bounds.own_limit(tones, past, at, span))

  :peak(_, former) = past.readings[at] else return 0.0
  is_shared = tones[former.start..former.end].any(other => other.part != tones[at].part)

  // A neighbor that vibrated then, and is in the same peak now, may be canceling a rise.
  may_cancel = any other in span.start..span.end {
    tones[other].part != tones[at].part and past.readings[other] is :peak(_, _)
  }

  if is_shared or may_cancel { 0.0 } else { least_of(past.readings[at], span) }
}
