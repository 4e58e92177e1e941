// Says what two readings of a tone show about its growth, for the claims in growth.stet and
// trends.stet. None of this runs, and it spells out its own numbers so that a slip in the code's
// can't change both.
import ./analysis { Analysis, Reading }
import ./matching { Span }
import ./tones { Tone }

pub spec fn reading_of(analysis: Analysis, at: Int) -> Reading {
  analysis.readings.get(at) else :unheard
}

pub spec fn is_heard(analysis: Analysis, at: Int) -> Bool {
  reading_of(analysis, at) is not :unheard
}

pub spec fn has_peak(analysis: Analysis, at: Int) -> Bool {
  reading_of(analysis, at) is :peak(_, _)
}

// The most that a tone could have been.
pub spec fn upper_limit(analysis: Analysis, at: Int) -> F64 {
  match reading_of(analysis, at) {
    :peak(peak, _) => peak.most
    :quiet(_, most) => most
    :unheard => F64.infinity()
  }
}

// The least that its peak could have been, if that was only from tones in `span`.
pub spec fn shared_limit(analysis: Analysis, at: Int, span: Span) -> F64 {
  if reading_of(analysis, at) is :peak(peak, former) and span.covers(former) {
    peak.least
  } else {
    0.0
  }
}

// The same, if those were all of its own part.
pub spec fn own_limit(tones: [Tone], analysis: Analysis, at: Int, span: Span) -> F64 {
  is_own = reading_of(analysis, at) is :peak(_, former) and every other, tone in tones {
    if former.has(other) { tones.get(at)?.part == tone.part }
  }

  if is_own { shared_limit(analysis, at, span) } else { 0.0 }
}

// The least that it can be now is 1.5 times the most that it could have been.
pub spec fn has_risen_since(at: Int, recent: Analysis, past: Analysis) -> Bool {
  is_heard(past, at)
    and reading_of(recent, at) is :peak(now, _)
    and now.least >= 1.5 * upper_limit(past, at)
}

pub spec fn is_short_of_a_rise(now: F64, was: F64) -> Bool {
  opaque
  now < 1.5 * was
}

// The most that its peak can be now is under 1.5 times the least that it was.
pub spec fn peak_has_held_since(at: Int, recent: Analysis, past: Analysis) -> Bool {
  is_heard(past, at)
    and reading_of(recent, at) is :peak(now, span)
    and is_short_of_a_rise(now.most, shared_limit(past, at, span))
}

// Either a peak that was its part's alone has held, or it has none and the noise is too low to hide
// a rise.
pub spec fn has_held_since(tones: [Tone], at: Int, recent: Analysis, past: Analysis) -> Bool {
  match (reading_of(recent, at), reading_of(past, at)) {
    (:unheard, _) | (_, :unheard) => false
    (:peak(now, span), _) => is_short_of_a_rise(now.most, own_limit(tones, past, at, span))
    (:quiet(_, most), :peak(was, _)) => is_short_of_a_rise(most, was.amplitude)
    (:quiet(_, most), :quiet(threshold, _)) => is_short_of_a_rise(most, threshold)
  }
}
