// Judges whether one of a bearing's tones is stronger in a recent recording than it was in earlier
// ones. Each kind of peak is held against its own kind, so a loud gear can't hide a free one.
import ./analysis { Analysis }
import ./bearing_bounds {
  has_held_since, has_not_doubled, has_risen_since, is_cleared, is_former_level, most_alone,
  peak_of, shares_a_free_peak,
}
import ./bearing_peaks { BearingPeak, Kind }
import ./carried
import ./change {
  Change, change_of_peak, change_of_silence, creep_of_peak, creep_of_silence, Former,
  is_above_any_lower, is_under_double,
}
import ./shift { may_have_been }
import ./spectrum { peak_to_noise }
import ./vibrations { Total, Vibration }

// A tone's peak is taken for the one that it had if it's within this factor of that one's size,
// which leaves room for some wear.
const same_peak_factor = 2.0

// Within this factor, two sizes may be one vibration's, since each can be off by about an eighth.
const same_size_factor = 1.25

// Noise blurs how much power a peak has lost, so this share of a free one's is enough to have made
// it.
const split_power_share = 0.5

pub fn change_in(at: Int, kind: Kind, recent: Analysis, earlier: [Analysis]) -> Change {
  claim if result is :rose(_) {
    any past in earlier { has_risen_since(at, kind, 1.5, recent, past) }
  }

  claim if result is :held | :unclear { is_cleared(at, kind, recent, earlier) }

  // Nothing has held unless it was heard both then and now.
  claim if result is :held {
    most_alone(recent, at, kind) is not none
      and any past in earlier { most_alone(past, at, kind) is not none }
  }

  heard = positions_that_heard(earlier, at, kind)
  if recent.bearings[at].peak(kind) is some(peak) {
    if heard.is_empty() { return :may_have_risen }
    now = Sighting.of(at, kind, peak, recent)
    return change_of_peak(peak.vibration, heard.map(past => now.former(recent, earlier[past])))
  }

  if heard.is_empty() { return :unclear }
  noise = recent.bearings[at].noise else return :unclear
  seen = heard.filter(past => earlier[past].bearings[at].peak(kind) is not none)
  change_of_silence(
    noise.most,
    heard.map(past => own_or_threshold(at, kind, earlier[past])),
    seen.map(past => own_or_threshold(at, kind, earlier[past])),
  )
}

// Judges a tone against its first level, or returns none if it has never had a peak to itself.
pub fn creep_in(at: Int, latest: Analysis, earlier: [Analysis]) -> Change? {
  claim if result is some(:rose(_)) {
    any past in earlier { has_risen_since(at, :free, 2.0, latest, past) }
  }

  first =
    try earlier.first_where(past => may_be_own(at, past) and not has_shared_peak(at, :free, past))
  if latest.bearings[at].free is some(peak) {
    return creep_of_peak(peak.vibration, Sighting.of(at, :free, peak, latest).former(latest, first))
  }

  noise = latest.bearings[at].noise else return :unclear
  creep_of_silence(noise.most, own_or_threshold(at, :free, first))
}

// A shared peak is no first level, but a doubling of it still leaves each of its bearings in doubt.
pub fn may_have_doubled(at: Int, latest: Analysis, earlier: [Analysis]) -> Bool {
  claim result or has_not_doubled(at, latest, earlier)

  now = latest.bearings[at].free else return false
  oldest = earlier.first_where(past => may_be_own(at, past)) else return false
  oldest.bearings[at].free is some(was)
    and not is_under_double(now.vibration.most, was.vibration.least)
}

// Whether a tone has a free peak that isn't a hum.
fn may_be_own(at: Int, past: Analysis) -> Bool {
  past.bearings[at].free is some(peak) and not peak.vibration.is_hum
}

// Whether a tone has a peak of this kind that may be another part's. A row of sidebands doesn't
// count, since rows change no verdict.
pub fn has_shared_peak(at: Int, kind: Kind, analysis: Analysis) -> Bool {
  claim result
    == if kind is :free {
      shares_a_free_peak(at, analysis)
    } else {
      peak_of(analysis, at, :train) is not none
    }

  own = analysis.bearings[at]
  peak = own.peak(kind) else return false
  kind is :train
    or analysis.bearings.any(
      it => it.window.may_share(peak.vibration) and it.tone.part != own.tone.part
    )
    or any tone in 0..analysis.frequencies.size { analysis.is_near(tone, peak.vibration) }
}

fn positions_that_heard(earlier: [Analysis], at: Int, kind: Kind) -> List<Int> {
  claim every position in result {
    0 <= position < earlier.size and most_alone(earlier[position], at, kind) is not none
  }

  claim result.is_empty() == every past in earlier { most_alone(past, at, kind) is none }

  var found = List<Int>()
  for position, past in earlier {
    reading = past.bearings[at]
    if reading.peak(kind) is not none or reading.noise is not none { found.push(position) }
  }

  found
}

// A tone with no peak of its own counts as the least that could have been detected.
fn own_or_threshold(at: Int, kind: Kind, past: Analysis) -> F64 {
  peak = past.bearings[at].peak(kind)?.vibration else {
    return past.bearings[at].noise?.threshold
      else panic("a baseline leaves out the recordings that didn't hear its tone")
  }

  own = if peak.may_be_another or has_shared_peak(at, kind, past) { 0.0 } else { peak.least }
  max(own, peak_to_noise * peak.noise)
}

// A tone's peak in a recent recording. `holders` has all of the bearings' tones whose peak it is.
data Sighting { at: Int, kind: Kind, peak: BearingPeak, holders: List<Int>, is_shared: Bool }

fn Sighting.of(at: Int, kind: Kind, peak: BearingPeak, recent: Analysis) -> Sighting {
  claim result.at == at and result.kind == kind and identical(result.peak, peak)

  var holders = List<Int>()
  for other, it in recent.bearings {
    if it.peak(kind)?.vibration.frequency == peak.vibration.frequency { holders.push(other) }
  }

  Sighting { at, kind, peak, holders, is_shared: has_shared_peak(at, kind, recent) }
}

fn Sighting.former(self, recent: Analysis, past: Analysis) -> Former {
  claim most_alone(past, @at, @kind) is some(limit)
    and (if @peak.vibration.least >= 1.5 * result.most { @peak.vibration.least >= 1.5 * limit })
    and (if @peak.vibration.least >= 2.0 * result.most { @peak.vibration.least >= 2.0 * limit })
  claim is_former_level(result.least_shared, @at, @kind, past)
    and is_former_level(result.least_own, @at, @kind, past)

  own = past.bearings[@at]
  alone = own.peak(@kind)?.vibration.most else own.noise?.most else panic("the tone was heard")
  together = max(@most_together(recent, past), alone)
  most = carried.most_before(@peak.vibration, together, recent, past)
  proof is_above_any_lower(@peak.vibration.least, most, alone)

  tone = @tone_before(past) else return Former { most, least_shared: 0.0, least_own: 0.0 }
  was = past.bearings[tone].peak(@kind) else panic("that tone had a peak")
  was_shared = has_shared_peak(tone, @kind, past)
  is_in_doubt = was.vibration.may_be_another
    or was.vibration.is_hum
    or (was_shared and not @keeps_sharers(was, recent, past))
  least = if is_in_doubt { 0.0 } else { was.vibration.least }
  Former {
    most,
    least_shared: least,
    least_own: if was_shared or @is_shared { 0.0 } else { least },
  }
}

// Returns the tone that had this peak before. Where two of a bearing's windows overlap, the peak of
// one can slip into the other's too.
fn Sighting.tone_before(self, past: Analysis) -> Int? {
  if past.bearings[@at].peak(@kind) is not none { return @at }
  part = past.bearings[@at].tone.part
  @holders.first_where(
    it => past.bearings[it].tone.part == part and past.bearings[it].peak(@kind) is not none
  )
}

// A past peak may have owed its size to a part that has since left it.
fn Sighting.keeps_sharers(self, was: BearingPeak, recent: Analysis, past: Analysis) -> Bool {
  if was.span is some(before) {
    return @peak.span is some(span) and span.start <= before.start and before.end <= span.end
  }

  part = past.bearings[@at].tone.part
  @is_shared and every other, it in past.bearings {
    not it.window.may_share(was.vibration)
      or recent.bearings[other].window.may_share(@peak.vibration)
      or it.tone.part == part
  }
}

// Returns the most that the holders' past peaks could come to, if they've run together since. A
// recording's length, tolerance and speed can decide which kind a peak is, so the other kind counts
// too where it may have been this one.
fn Sighting.most_together(self, recent: Analysis, past: Analysis) -> F64 {
  var of_holders = Total {}
  for holder in @holders {
    if past.bearings[holder].peak(@kind) is some(was) { of_holders.add(was.vibration) }
  }

  of_train = most_of_train(@peak.vibration, @kind, recent, past)
  match @kind {
    :free => of_holders.most() + of_train
    :train => max(of_holders.most(), of_train) + most_of_free(@peak.vibration, recent, past)
  }
}

// Returns the most of the past free peaks that this one may have been, with no change in its slip.
fn most_of_free(now: Vibration, recent: Analysis, past: Analysis) -> F64 {
  var found = Total {}
  for it in past.bearings {
    was = it.free?.vibration else continue

    // Its `most` takes in a second free peak, which may have been anywhere in the window.
    extent = if it.fits_two { was.extent.including(it.window.fit) } else { was.extent }
    if may_have_been(now, Vibration { ..was, extent }, recent, past) { found.add(was) }
  }

  found.most()
}

// Returns the same, of the peaks of shafts, gears and meshes.
fn most_of_train(now: Vibration, kind: Kind, recent: Analysis, past: Analysis) -> F64 {
  var found = Total {}
  for tone, reading in past.readings {
    :peak(was, _) = reading else continue

    // A lone peak that's still there can only have hidden a free one that was too close to resolve.
    is_still_there =
      kind is :free and recent.readings[tone] is :peak(own, _) and has_stayed(was, own, now)
    if may_have_been(now, was, recent, past, at_any_speed: not is_still_there) { found.add(was) }
  }

  found.most()
}

// Whether a tone's past peak is plainly the one that it has now, and not a free one beside that. If
// it was the free one's size, another may have taken its place. If it has lost about as much power
// as the free one has, a swing may have split it.
fn has_stayed(was: Vibration, own: Vibration, free: Vibration) -> Bool {
  is_lone(was)
    and is_lone(own)
    and are_within(same_peak_factor, own, was)
    and not are_within(same_size_factor, free, was)
    and was.amplitude.powi(2) - own.amplitude.powi(2) < split_power_share * free.amplitude.powi(2)
}

fn is_lone(peak: Vibration) -> Bool {
  peak.extent.low == peak.extent.high and not peak.may_be_another
}

fn are_within(factor: F64, first: Vibration, second: Vibration) -> Bool {
  second.amplitude / factor < first.amplitude < second.amplitude * factor
}
