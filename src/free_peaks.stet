// Allows for a moving speed in a bearing's free peak. That has no tone at a known frequency to be
// gathered around, so it's gathered around itself.
import ./bearing_peaks { Window }
import ./matching { Span }
import ./movement { is_broad, leeway, Placed, Survey }
import ./spectrum { Leftover, Nanohertz }
import ./vibrations { Free, Gathering, joined, Swing, Vibration }

// One of a recording's free peaks, with the fainter ones that the speed's movement made of it.
// `loudest` and `members` are positions among the free peaks, and `pieces` among the free pieces.
pub data Cluster {
  whole: Vibration,
  loudest: Int,
  members: Span,
  pieces: Span,
  // The peak that shows an even speed may be one of this one's side peaks, if it has another.
  may_have_swung: Bool,
}

pub fn Cluster.around(loudest: Int, free: [Free], gathering: Gathering) -> Cluster {
  (survey, own) = (gathering.survey, free[loudest].whole)
  var start = loudest, end = loudest + 1
  while start > 0 and may_be_split_from(free[start - 1].whole, own, survey) { start -= 1 }
  while end < free.size and may_be_split_from(free[end].whole, own, survey) { end += 1 }

  is_even = survey.is_even_at(own.frequency)
  members = if is_even { Span { start: loudest, end: loudest + 1 } } else { Span { start, end } }
  pieces = free[members.start].pieces.including(free[members.end - 1].pieces)
  run = gathering.free_pieces[pieces.start..pieces.end]
  whole = if run.size > 1 or is_broad(run[0].peak) { joined(run) } else { own }
  may_have_swung = not is_even or end - start > 1
  Cluster { whole, loudest, members, pieces, may_have_swung }
}

// A deep swing can leave just two peaks, one at each end of the tolerance.
fn may_be_split_from(peak: Vibration, loudest: Vibration, survey: Survey) -> Bool {
  is_close =
    (peak.frequency - loudest.frequency).abs() <= 2 * leeway(loudest.frequency, survey.tolerance)
  (is_close and peak.amplitude <= loudest.amplitude)
    or swing_of(loudest, survey).may_have_thrown(peak)
}

// Unless the speed was seen to move, a smear's peaks haven't been joined, and this one may be at
// its edge.
fn swing_of(peak: Vibration, survey: Survey) -> Swing {
  one_way = leeway(peak.frequency, survey.tolerance)
  reach = if survey.movement is :moved { one_way } else { 2 * one_way }
  Swing.of(peak, peak.frequency, reach, survey.scale.resolution)
}

// Whether a window fits any other free peak, but for the side peaks of a swing. Those come in
// pairs.
pub fn Cluster.has_a_rival(self, window: Window, free: [Free], survey: Survey) -> Bool {
  any at, peak in free {
    at != @loudest and window.fit.meets(peak.whole.extent) and not @is_side_peak(at, free, survey)
  }
}

fn Cluster.is_side_peak(self, at: Int, free: [Free], survey: Survey) -> Bool {
  opposite = 2 * @loudest - at
  if survey.movement is not :moved or not @members.has(at) or not @members.has(opposite) {
    return false
  }

  middle = (free[at].whole.frequency + free[opposite].whole.frequency) / 2
  (middle - free[@loudest].whole.frequency).abs() <= survey.scale.resolution / 2
}

// Returns the whole, with the least and the most that a bearing in this window can have been.
pub fn Cluster.measured(
  self,
  window: Window,
  leftover: Leftover,
  free: [Free],
  gathering: Gathering,
) -> Vibration {
  inside = gathering.free_pieces[@pieces.start..@pieces.end].filter(
    it => window.reach.has(it.peak.frequency)
  )
  sure = if inside.is_empty() or not window.reach.has(@whole.frequency) {
    0.0
  } else {
    joined(inside).least
  }

  // Any fainter peak in the window may be the bearing's instead, or a part of its smear.
  range = window.fit.including(@whole.extent)
  power =
    gathering.free_pieces.sum(it => if range.has(it.peak.frequency) { it.peak.power } else { 0.0 })
  most = max((power + leftover.most()).sqrt(), @whole.amplitude)
  own = free[@loudest].whole
  spill = spill_from(free, own, gathering.survey) + gathering.spill_at(own.summit)
  Vibration { ..@whole, least: sure, most }.allowing_for(spill)
}

// Returns the most that the swing of a louder free peak could have thrown onto this one.
pub fn spill_from(free: [Free], onto: Vibration, survey: Survey) -> F64 {
  if survey.is_even_at(onto.frequency) { return 0.0 }
  var most = 0.0
  for peak in free {
    if peak.whole.amplitude > onto.amplitude {
      most = max(most, spill_onto(onto, peak.whole, survey))
    }
  }

  most
}

// A source may be several vibrations that have run together, which reach further than one would.
pub fn spill_onto(onto: Vibration, source: Vibration, survey: Survey) -> F64 {
  swing = swing_of(source, survey)
  spread = (onto.summit.clamp(source.extent.low, source.extent.high) - source.frequency).abs()
  Swing { ..swing, reach: max(swing.reach, spread) }.spill(onto.summit)
}
