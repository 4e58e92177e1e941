// Judges whether one tone is stronger in a recent recording than it was in earlier ones.
import ./analysis { Analysis, Reading }
import ./matching { Span }
import ./spectrum { median, Nanohertz }
import ./tones { Tone }
import ./vibrations { Vibration }

// A tone has risen if it's this many times its baseline.
const rise_factor = 1.5

pub data Rise { amplitude: F64, baseline: F64, span: Span }

pub type Change =
  | rose(Rise)
  | held
  | may_have_risen  // It has had a peak, and the recordings leave room for that to have risen.
  | unclear         // It wasn't heard, stayed under the noise, or shares a peak that has held.

// A recording often gives only bounds on a tone, which may be under the noise or share its peak. So
// a rise is measured from the most that it could have been, and holding steady from the least.
pub fn change_in(tones: [Tone], at: Int, recent: Analysis, earlier: [Analysis]) -> Change {
  // There's no judgment without the tone being heard both then and now, and no rise without a peak.
  claim if result is not :unclear {
    recent.readings[at] is not :unheard
      and any past in earlier { past.readings[at] is not :unheard }
  }

  claim if result is :rose(_) { recent.readings[at] is :peak(_, _) }

  if earlier.all(past => past.readings[at] is :unheard) { return :unclear }
  match recent.readings[at] {
    :unheard => :unclear
    :quiet(_, most) => {
      former = baseline(earlier, at, past => level_of(past.readings[at]))
      if most < rise_factor * former { return :held }
      if earlier.any(past => past.readings[at] is :peak(_, _)) { :may_have_risen } else { :unclear }
    }
    :peak(peak, span) => {
      most = baseline(earlier, at, past => ceiling(peak, span, recent, past))
      if peak.least >= rise_factor * most {
        return :rose(Rise { amplitude: peak.amplitude, baseline: most, span })
      }

      least = baseline(earlier, at, past => lower_bound(tones, past.readings, at, span))
      if peak.most < rise_factor * least { return :held }
      shared = baseline(earlier, at, past => least_of(past.readings[at], span))
      if peak.most < rise_factor * shared { :unclear } else { :may_have_risen }
    }
  }
}

// Of the recordings that heard a tone, takes the median level in the older half and in the newer,
// and returns the lower. The older half shows up slow wear, and the newer shows wear since a
// repair.
fn baseline(earlier: [Analysis], at: Int, level: fn(Analysis) -> F64) -> F64 {
  var levels = List<F64>()
  for past in earlier {
    if past.readings[at] is not :unheard { levels.push(level(past)) }
  }

  half = levels.size.ceil_div(2)
  min(median(levels.first_items(half)), median(levels.last_items(half)))
}

// A tone with no peak counts as the least that could have been detected.
fn level_of(reading: Reading) -> F64 {
  match reading {
    :peak(peak, _) => peak.amplitude
    :quiet(threshold, _) => threshold
    :unheard => panic("a baseline leaves out the recordings that didn't hear its tone")
  }
}

// Returns the least that a past reading shows of the tones in `span`. A peak that reached beyond
// them may have owed its size to a neighbor.
fn least_of(reading: Reading, span: Span) -> F64 {
  :peak(peak, former) = reading else return 0.0
  if span.start <= former.start and former.end <= span.end { peak.least } else { 0.0 }
}

// Returns the most that a recent peak could have come to in a past recording.
fn ceiling(peak: Vibration, span: Span, recent: Analysis, past: Analysis) -> F64 {
  // It would have been lost in the sensor's drift, whatever other peak its tones were linked to.
  lowest = F64(past.resolution / 2) * speed_up(recent, past)
  if F64(peak.frequency) < lowest { return F64.infinity() }

  blended = blended_tones(peak, span, recent, past)
  upper_bound(past.readings, blended) * cancellation(peak, blended, past)
}

fn speed_up(recent: Analysis, past: Analysis) -> F64 { F64(recent.rpm.units) / F64(past.rpm.units) }

// A short recording blends neighboring vibrations, which mustn't pass for growth. So this returns
// the tones that have or fit the recent peak, and those whose past peak would now spill into it.
fn blended_tones(peak: Vibration, span: Span, recent: Analysis, past: Analysis) -> List<Int> {
  scale = speed_up(recent, past)
  var found = List<Int>()

  // A swing's side peak can fit a tone that its source is just clear of.
  for at in max(span.start - 1, 0)..min(span.end + 1, recent.readings.size) {
    has_peak = recent.readings[at] is :peak(own, _) and own.frequency == peak.frequency
    would_spill = past.readings[at] is :peak(former, _)
      and (F64(former.frequency) * scale - F64(peak.frequency)).abs() <= F64(recent.resolution)
    if has_peak or peak.band.has(recent.frequencies[at]) or would_spill { found.push(at) }
  }

  found
}

// Tones that a past recording couldn't resolve may have partly canceled in it. So of several that
// a moving speed has now gathered, only what the strongest must have is held against that one.
fn cancellation(peak: Vibration, blended: [Int], past: Analysis) -> F64 {
  var unresolved = 1.0
  for next in 1..blended.size {
    gap = past.frequencies[blended[next]] - past.frequencies[blended[next - 1]]
    if 0 < gap <= past.resolution { unresolved += 1.0 }
  }

  (peak.least / peak.tallest).clamp(1.0, unresolved.sqrt())
}

// Returns the most that these tones could come to if their peaks were blended.
fn upper_bound(readings: [Reading], blended: [Int]) -> F64 {
  var counted = Map<Nanohertz, F64>(), highest_threshold = 0.0
  for at in blended {
    match readings[at] {
      // A tone that only shares a smear's peak is given its height, and one that fits it all of it.
      :peak(peak, _) => {
        counted[peak.frequency] = max(counted.get(peak.frequency) else 0.0, peak.most)
      }
      :quiet(_, most) => highest_threshold = max(highest_threshold, most)
      :unheard => {}
    }
  }

  max(counted.values().sum(), highest_threshold)
}

// Returns how much vibration at this tone was certainly from its own part.
fn lower_bound(tones: [Tone], readings: [Reading], at: Int, span: Span) -> F64 {
  :peak(_, former) = readings[at] else return 0.0
  is_shared = tones[former.start..former.end].any(other => other.part != tones[at].part)
  if is_shared { 0.0 } else { least_of(readings[at], span) }
}
