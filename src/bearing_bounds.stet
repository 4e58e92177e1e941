// Says what two readings of a bearing's tone show about its growth, for the claims in
// bearing_growth.stet and bearing_trends.stet. As in bounds.stet, none of this runs.
import ./analysis { Analysis }
import ./bearing_peaks { Kind }
import ./bounds { is_near, is_short_of_a_rise, is_short_of_double }
import ./vibrations { Vibration }

pub spec fn peak_of(analysis: Analysis, at: Int, kind: Kind) -> Vibration? {
  reading = try analysis.bearings.get(at)
  if kind is :free { reading.free?.vibration } else { reading.train?.vibration }
}

// The most that a tone's peak of this kind could have been, or else what the noise could have
// hidden. It's none if the tone wasn't heard.
pub spec fn most_alone(analysis: Analysis, at: Int, kind: Kind) -> F64? {
  if peak_of(analysis, at, kind) is some(peak) {
    peak.most
  } else {
    (try analysis.bearings.get(at)).noise?.most
  }
}

// The least that its peak can be now is `factor` times the most that one of that kind could have
// been.
pub spec fn has_risen_since(
  at: Int,
  kind: Kind,
  factor: F64,
  recent: Analysis,
  past: Analysis,
) -> Bool {
  peak_of(recent, at, kind) is some(now)
    and most_alone(past, at, kind) is some(most)
    and now.least >= factor * most
}

// Whether this is the least of a peak of that kind that the tone had, or else that another of its
// bearing's tones had, and that wasn't a hum. Zero stands for none that can be relied on.
pub spec fn is_former_level(level: F64, at: Int, kind: Kind, past: Analysis) -> Bool {
  identical(level, 0.0) or any other, it in past.bearings {
    (other == at
        or (peak_of(past, at, kind) is none and past.bearings.get(at)?.tone.part == it.tone.part))
      and peak_of(past, other, kind) is some(was)
      and not was.is_hum
      and identical(level, was.least)
  }
}

// The most that its peak can be now is under 1.5 times such a level.
pub spec fn has_held_since(at: Int, kind: Kind, recent: Analysis, past: Analysis) -> Bool {
  peak_of(recent, at, kind) is some(now) and any level: F64 {
    is_former_level(level, at, kind, past) and is_short_of_a_rise(now.most, level)
  }
}

// Whether a peak of this kind, if there's one now, has held since a recording that heard its tone.
pub spec fn is_cleared(at: Int, kind: Kind, recent: Analysis, earlier: [Analysis]) -> Bool {
  if peak_of(recent, at, kind) is not none {
    any past in earlier {
      most_alone(past, at, kind) is not none and has_held_since(at, kind, recent, past)
    }
  }
}

// Whether the latest free peak is under twice the least of the oldest that wasn't a hum, shared or
// not.
pub spec fn has_not_doubled(at: Int, latest: Analysis, earlier: [Analysis]) -> Bool {
  every position, past in earlier {
    if peak_of(latest, at, :free) is some(now)
        and peak_of(past, at, :free) is some(was)
        and not was.is_hum
        and every older in 0..position { peak_of(earlier[older], at, :free)?.is_hum != false } {
      is_short_of_double(now.most, was.least)
    }
  }
}

// Whether a tone has a peak of the train's, or a free one that another part can't be told from.
pub spec fn shares_a_peak(at: Int, analysis: Analysis) -> Bool {
  peak_of(analysis, at, :train) is not none or shares_a_free_peak(at, analysis)
}

pub spec fn shares_a_free_peak(at: Int, analysis: Analysis) -> Bool {
  peak_of(analysis, at, :free) is some(peak)
    and ((any it in analysis.bearings {
      it.window.reach.meets(peak.extent) and analysis.bearings.get(at)?.tone.part != it.tone.part
    }) or any tone in 0..analysis.frequencies.size { is_near(analysis, tone, peak) })
}

// Whether a tone fits at most one free peak, and shares none if it's a main one.
pub spec fn is_plain(at: Int, analysis: Analysis) -> Bool {
  analysis.bearings.get(at) is some(it)
    and not it.fits_two
    and not (it.tone.is_main and shares_a_peak(at, analysis))
}
