// Judges whether one tone is stronger in a recent recording than it was in earlier ones.
import ./analysis { Analysis }
import ./bounds { has_held_since, has_peak, has_risen_since, is_heard, peak_has_held_since }
import ./change {
  Change, change_of_peak, change_of_silence, creep_of_peak, creep_of_silence, is_rise,
}
import ./levels { former, most_in_all, own_or_threshold }
import ./tones { Tone }

pub fn change_in(tones: [Tone], at: Int, recent: Analysis, earlier: [Analysis]) -> Change {
  // Nothing rises or holds unless it was heard both then and now, and there's no rise without a
  // peak.
  claim if result is :rose(_) | :held {
    is_heard(recent, at) and any past in earlier { is_heard(past, at) }
  }

  claim if result is :rose(_) { has_peak(recent, at) }

  // Each judgment is borne out by the levels in an earlier recording.
  claim if result is :rose(_) {
    any past in earlier { has_risen_since(at, recent, past) }
  }

  claim if result is :held {
    any past in earlier { has_held_since(tones, at, recent, past) }
  }

  // Once a tone has had a peak, earlier noise isn't enough to clear its silence.
  claim if result is :held
      and not has_peak(recent, at)
      and any past in earlier { has_peak(past, at) } {
    any past in earlier {
      has_peak(past, at) and has_held_since(tones, at, recent, past)
    }
  }

  // A tone that has had a peak is only let off if that peak has held.
  claim if result is :unclear { bounds.is_let_off(at, recent, earlier) }

  // What every earlier recording bears out isn't left in doubt.
  claim if earlier.size > 0 and every past in earlier { has_held_since(tones, at, recent, past) } {
    result is :held | :rose(_)
  }

  claim if earlier.size > 0 and recent.readings.get(at) is some(:peak(peak, span)) {
    if every past in earlier {
      is_heard(past, at) and is_rise(peak, most_in_all(at, peak, span, recent, past), 1.5)
    } {
      result is :rose(_)
    }
  }

  heard = positions_that_heard(earlier, at)
  if heard.is_empty() {
    return if recent.readings[at] is :peak(_, _) { :may_have_risen } else { :unclear }
  }

  match recent.readings[at] {
    :unheard => :unclear
    :quiet(noise) => {
      seen = positions_with_a_peak(earlier, at)
      change_of_silence(
        noise.most,
        heard.map(past => own_or_threshold(tones, earlier[past], at)),
        seen.map(past => own_or_threshold(tones, earlier[past], at)),
      )
    }
    :peak(peak, span) => {
      change_of_peak(peak, heard.map(past => former(tones, at, peak, span, recent, earlier[past])))
    }
  }
}

// Judges a tone against its first level, or returns none if it has never had a peak to itself.
pub fn creep_in(tones: [Tone], at: Int, latest: Analysis, earlier: [Analysis]) -> Change? {
  claim (result is none) == every past in earlier { not bounds.has_unshared_peak(tones, past, at) }
  claim every position, past in earlier {
    if bounds.is_first(tones, at, earlier, position) {
      result is some(change) and identical(change, change_since(tones, at, latest, past))
    }
  }

  claim if result is some(:rose(_)) {
    any position, past in earlier {
      bounds.is_first(tones, at, earlier, position) and bounds.has_doubled_since(at, latest, past)
    }
  }

  first = try earlier.find_where(past => is_unshared(tones, past, at))
  change_since(tones, at, latest, earlier[first])
}

fn is_unshared(tones: [Tone], past: Analysis, at: Int) -> Bool {
  claim result == bounds.has_unshared_peak(tones, past, at)

  :peak(peak, span) = past.readings[at] else return false
  not peak.is_hum and not any other in span.start..span.end {
    tones[other].part != tones[at].part and past.readings[other] is :peak(_, _)
  }
}

fn change_since(tones: [Tone], at: Int, latest: Analysis, first: Analysis) -> Change {
  proved require has_peak(first, at)
  claim if result is :rose(_) { bounds.has_doubled_since(at, latest, first) }
  claim if result is not :rose(_) {
    (result is :may_have_risen) == bounds.may_have_doubled(tones, at, latest, first)
  }

  claim if latest.readings.get(at) is some(:peak(peak, span)) {
    (result is :rose(_)) == is_rise(peak, most_in_all(at, peak, span, latest, first), 2.0)
  }

  match latest.readings[at] {
    :unheard => :unclear
    :quiet(noise) => creep_of_silence(noise.most, own_or_threshold(tones, first, at))
    :peak(peak, span) => creep_of_peak(peak, former(tones, at, peak, span, latest, first))
  }
}

pub spec fn all_heard(earlier: [Analysis], at: Int, positions: [Int]) -> Bool {
  every position in positions {
    0 <= position < earlier.size and is_heard(earlier[position], at)
  }
}

pub fn positions_that_heard(earlier: [Analysis], at: Int) -> List<Int> {
  claim all_heard(earlier, at, result)
  claim result.is_empty() == every past in earlier { not is_heard(past, at) }

  var found = List<Int>()
  for position, past in earlier {
    if past.readings[at] is not :unheard { found.push(position) }
  }

  found
}

fn positions_with_a_peak(earlier: [Analysis], at: Int) -> List<Int> {
  claim every position in result {
    0 <= position < earlier.size and has_peak(earlier[position], at)
  }

  claim result.is_empty() == every past in earlier { not has_peak(past, at) }

  var found = List<Int>()
  for position, past in earlier {
    if past.readings[at] is :peak(_, _) { found.push(position) }
  }

  found
}
