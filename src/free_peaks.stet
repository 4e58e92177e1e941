// Allows for a moving speed in a bearing's free peak. That has no tone at a known frequency to be
// gathered around, so it's gathered around itself.
import ./bearing_peaks { Window }
import ./matching { Span }
import ./movement { is_broad, leeway, Placed, Survey }
import ./spectrum { Leftover, Nanohertz }
import ./vibrations { Free, Gathering, joined, Swing, Vibration }

// One of a recording's free peaks, with the fainter ones that the speed's movement made of it.
// `loudest` and `members` are positions among the free peaks, and `pieces` among the strays.
pub data Cluster { whole: Vibration, loudest: Int, members: Span, pieces: Span }

pub fn Cluster.around(loudest: Int, free: [Free], gathering: Gathering) -> Cluster {
  (survey, own) = (gathering.survey, free[loudest].whole)
  swing = swing_of(own, survey)
  var start = loudest, end = loudest + 1
  while start > 0 and swing.may_have_thrown(free[start - 1].whole) { start -= 1 }
  while end < free.size and swing.may_have_thrown(free[end].whole) { end += 1 }

  // If the train's own tones can't show a swing, it takes more than one stray to.
  has_moved =
    survey.movement is :moved or (not survey.is_even_at(own.frequency) and end - start > 2)
  members = if has_moved { Span { start, end } } else { Span { start: loudest, end: loudest + 1 } }
  pieces = free[members.start].pieces.including(free[members.end - 1].pieces)
  run = gathering.strays[pieces.start..pieces.end]
  whole = if run.size > 1 or is_broad(run[0].peak) { joined(run) } else { own }
  Cluster { whole, loudest, members, pieces }
}

// Unless the speed was seen to move, a smear's peaks haven't been joined, and this one may be at
// its edge.
fn swing_of(peak: Vibration, survey: Survey) -> Swing {
  reach = leeway(peak.frequency, survey.tolerance)
  Swing.of(peak, peak.frequency, if survey.movement is :moved { reach } else { 2 * reach }, survey)
}

pub fn Cluster.may_have_thrown(self, peak: Vibration, survey: Survey) -> Bool {
  not survey.is_even_at(@whole.frequency) and swing_of(@whole, survey).may_have_thrown(peak)
}

// Whether a window fits any other free peak, but for the side peaks of a swing. Those come in
// pairs.
pub fn Cluster.has_a_rival(self, window: Window, free: [Free], survey: Survey) -> Bool {
  any at, peak in free {
    at != @loudest and window.fit.meets(peak.whole.extent) and not @is_side_peak(at, free, survey)
  }
}

fn Cluster.is_side_peak(self, at: Int, free: [Free], survey: Survey) -> Bool {
  opposite = 2 * @loudest - at
  if survey.movement is not :moved or not @members.has(at) or not @members.has(opposite) {
    return false
  }

  middle = (free[at].whole.frequency + free[opposite].whole.frequency) / 2
  (middle - free[@loudest].whole.frequency).abs() <= survey.scale.resolution / 2
}

// Returns the whole, with the least and the most that a bearing in this window can have been.
pub fn Cluster.measured(
  self,
  window: Window,
  leftover: Leftover,
  free: [Free],
  gathering: Gathering,
) -> Vibration {
  inside =
    gathering.strays[@pieces.start..@pieces.end].filter(it => window.reach.has(it.peak.frequency))
  sure = if inside.is_empty() or not window.reach.has(@whole.frequency) {
    0.0
  } else {
    joined(inside).least
  }

  // Any fainter peak in the window may be the bearing's instead, or a part of its smear.
  range = window.fit.including(@whole.extent)
  power = gathering.strays.sum(it => if range.has(it.peak.frequency) { it.peak.power } else { 0.0 })
  most = max((power + leftover.most()).sqrt(), @whole.amplitude)
  Vibration { ..@whole, least: sure, most }.allowing_for(@spill(free, gathering))
}

// Returns the most that louder vibrations' swings could have thrown here.
fn Cluster.spill(self, free: [Free], gathering: Gathering) -> F64 {
  (survey, own) = (gathering.survey, free[@loudest].whole)
  if survey.is_even_at(own.frequency) { return 0.0 }
  var from_free = 0.0
  for peak in free {
    if peak.whole.amplitude <= own.amplitude { continue }
    from_free = max(from_free, swing_of(peak.whole, survey).spill(own.summit))
  }

  from_free + gathering.spill_at(own.summit)
}
