// Reads a tone's level from an earlier recording, which often gives only bounds on it. A rise is
// measured from the most that it could have been, and holding steady from the least:
// - `most_alone` is the most at the tone itself.
// - `most_blended` is the most of all the tones that a recent peak has run together.
// - `most_in_all` also takes in any other peak that may have become the recent one.
// - `least_shared` is the least of its peak, whichever of the parts that share that made it.
// - `least_own` is the least that was certainly from its own part.
// - `own_or_threshold` is that, or else the least that could have been detected.
//
// Where src/bounds.stet has one of these names, it defines the same level for the claims.
import ./analysis { Analysis }
import ./bounds { is_heard }
import ./carried
import ./change { Former, is_above_any_lower }
import ./matching { Span }
import ./shift { at_given_speed, would_spill_into }
import ./spectrum { peak_to_noise }
import ./tones { Tone }
import ./vibrations { Total, Vibration }

// Returns the levels that a recent peak is held against. A hum's size clears no peak.
pub fn former(
  tones: [Tone],
  at: Int,
  peak: Vibration,
  span: Span,
  recent: Analysis,
  past: Analysis,
) -> Former {
  claim identical(result.most, most_in_all(at, peak, span, recent, past))
  claim identical(
    result.least_shared,
    bounds.unless_a_hum(past, at, bounds.least_shared(past, at, span)),
  )
  claim identical(
    result.least_own,
    bounds.unless_a_hum(past, at, bounds.least_own(tones, past, at, span)),
  )
  claim if is_heard(past, at) and peak.least >= 1.5 * result.most {
    peak.least >= 1.5 * bounds.most_alone(past, at)
  }

  most = most_in_all(at, peak, span, recent, past)
  proof is_above_any_lower(peak.least, most, bounds.most_alone(past, at))
  if past.peak_at(at) is some(was) and was.is_hum {
    return Former { most, least_shared: 0.0, least_own: 0.0 }
  }

  Former {
    most,
    least_shared: least_shared(past, at, span),
    least_own: least_own(tones, past, at, span),
  }
}

// ## The most that it could have been

fn most_alone(past: Analysis, at: Int) -> F64 {
  match past.readings[at] {
    :peak(peak, _) => peak.most
    :quiet(noise) => noise.most
    :unheard => panic("a baseline leaves out the recordings that didn't hear its tone")
  }
}

pub fn most_in_all(at: Int, peak: Vibration, span: Span, recent: Analysis, past: Analysis) -> F64 {
  claim if is_heard(past, at) { result >= bounds.most_alone(past, at) or result.is_nan() }

  blended = blended_tones(peak, span, recent, past)
  together = most_blended(past, blended) * cancellation(peak, blended, past)

  // It would have been lost in the sensor's drift, whatever other peak its tones were linked to.
  was_too_low = F64(peak.frequency) < at_given_speed(past.resolution / 2, past, recent)
  most = max(if was_too_low { F64.infinity() } else { together }, most_alone(past, at))
  carried.most_before(peak, most, recent, past)
}

// A short recording blends neighboring vibrations, which mustn't pass for growth. So this returns
// the tones that have or fit the recent peak, and those whose past peak would now spill into it.
fn blended_tones(peak: Vibration, span: Span, recent: Analysis, past: Analysis) -> List<Int> {
  var found = List<Int>()

  // A swing's side peak can fit a tone that its source is just clear of.
  for at in max(span.start - 1, 0)..min(span.end + 1, recent.readings.size) {
    shares_peak = recent.readings[at] is :peak(own, _) and own.frequency == peak.frequency
    would_spill = past.readings[at] is :peak(was, _) and would_spill_into(peak, was, recent, past)
    if shares_peak or peak.band.has(recent.frequencies[at]) or would_spill { found.push(at) }
  }

  found
}

// Tones that a past recording couldn't resolve may have partly canceled in it. So of several that
// a moving speed has now gathered, only what the strongest must have is held against that one.
fn cancellation(peak: Vibration, blended: [Int], past: Analysis) -> F64 {
  var unresolved = 1.0
  for next in 1..blended.size {
    gap = past.frequencies[blended[next]] - past.frequencies[blended[next - 1]]
    if 0 < gap <= past.resolution { unresolved += 1.0 }
  }

  (peak.least / peak.tallest).clamp(1.0, unresolved.sqrt())
}

fn most_blended(past: Analysis, blended: [Int]) -> F64 {
  var total = Total {}, of_noise = 0.0
  for at in blended {
    match past.readings[at] {
      :peak(peak, _) => total.add(peak)
      :quiet(noise) => of_noise = max(of_noise, noise.most)
      :unheard => {}
    }
  }

  max(total.most(), of_noise)
}

// ## The least that it could have been

// `span` has the tones that the recent peak may be from. A past peak that reached beyond them may
// have owed its size to a neighbor.
fn least_shared(past: Analysis, at: Int, span: Span) -> F64 {
  :peak(peak, then) = past.readings[at] else return 0.0
  if peak.may_be_another { return 0.0 }
  if span.start <= then.start and then.end <= span.end { peak.least } else { 0.0 }
}

fn least_own(tones: [Tone], past: Analysis, at: Int, span: Span) -> F64 {
  claim identical(result, bounds.least_own(tones, past, at, span))

  :peak(_, then) = past.readings[at] else return 0.0
  is_shared = tones[then.start..then.end].any(other => other.part != tones[at].part)

  // A neighbor that vibrated then, and is in the same peak now, may be canceling a rise.
  may_cancel = any other in span.start..span.end {
    tones[other].part != tones[at].part and past.readings[other] is :peak(_, _)
  }

  if is_shared or may_cancel { 0.0 } else { least_shared(past, at, span) }
}

pub fn own_or_threshold(tones: [Tone], past: Analysis, at: Int) -> F64 {
  claim identical(result, bounds.own_or_threshold(tones, past, at))

  match past.readings[at] {
    :peak(peak, span) => max(least_own(tones, past, at, span), peak_to_noise * peak.noise)
    :quiet(noise) => noise.threshold
    :unheard => panic("a baseline leaves out the recordings that didn't hear its tone")
  }
}
