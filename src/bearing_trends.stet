// Finds which bearings are getting worse, by the verdicts that the train's own parts get.
import ./analysis { Analysis }
import ./bearing_bounds { has_not_doubled, has_risen_since, is_cleared, is_plain, peak_of }
import ./bearing_growth { change_in, creep_in, has_shared_peak, may_have_doubled }
import ./bearing_peaks { Kind }
import ./bearing_suspects { also_from, lists_sharers }
import ./bounds
import ./change { Change }
import ./sensor
import ./series { Series }
import ./tones { Part }
import ./trends { Evidence, Trend }
import ./verdict { Track }

pub fn trend_of(series: Series, part: Part) -> Trend uses nothing {
  spec readings = series.analyses[0].bearings
  claim result.part == "{part}"

  // Neither a warning nor good news is given unless the levels show it.
  claim if result.verdict is :worse | :possibly_worse {
    any at, it in readings { it.tone.part == part and shows_a_rise(series, at) }
  }

  claim if result.verdict is :steady {
    every at, it in readings {
      if it.tone.part == part { is_steady(series, at) }
    }
  }

  claim if result.verdict is :steady { sensor.is_running(series) }

  var tracks = List<Track>(), evidence = List<Evidence>()
  for at, reading in series.analyses[0].bearings {
    invariant every track in tracks {
      0 <= track.tone < at
        and readings[track.tone].tone.part == part
        and is_borne_out(series, track)
    }

    invariant every done in 0..at {
      if readings[done].tone.part == part {
        any track in tracks { track.tone == done }
      }
    }

    if reading.tone.part != part { continue }
    (free, train) = (track_of(series, at, :free), track_of(series, at, :train))
    tracks.push(merged(series, free, train))
    if evidence_of(series, free, :free) is some(item) { evidence.push(item) }
    if evidence_of(series, train, :train) is some(item) { evidence.push(item) }
  }

  Trend.of(series, part, tracks, evidence)
}

// One of a bearing's tones has a free peak of twice `level` in a recent recording. No free peak of
// that bearing's was over `level` in an earlier one.
pub proof fn doubled_is_never_steady(series: Series, at: Int, level: F64) {
  require 0 <= at < series.analyses[0].bearings.size, bounds.is_measurable(level)
  require every past in series.earlier() {
    every other, it in past.bearings {
      if (other == at
            or (peak_of(past, at, :free) is none and past.bearings[at].tone.part == it.tone.part))
          and peak_of(past, other, :free) is some(was) {
        was.least <= 1.125 * level
      }
    }
  }

  require any now in series.recent() {
    peak_of(now, at, :free) is some(peak) and 0.875 * (2.0 * level) <= peak.most
  }

  claim if trend_of(series, series.analyses[0].bearings[at].tone.part) returns trend {
    trend.verdict is not :steady
  }

  prove every most: F64 {
    every least: F64 {
      if least <= 1.125 * level and 0.875 * (2.0 * level) <= most {
        not bounds.is_short_of_a_rise(most, least)
      }
    }
  } by {
    bounds.doubling_is_a_rise(level, least, most)
  }

  prove 0.0 <= 1.125 * level
}

pub spec fn shows_a_rise(series: Series, at: Int) -> Bool {
  opaque
  any past in series.earlier() {
    has_risen_since(at, :free, 2.0, series.latest(), past) or any now in series.recent() {
      has_risen_since(at, :free, 1.5, now, past) or has_risen_since(at, :train, 1.5, now, past)
    }
  }
}

pub spec fn is_steady(series: Series, at: Int) -> Bool {
  opaque
  has_not_doubled(at, series.latest(), series.earlier()) and every now in series.recent() {
    is_plain(at, now)
      and is_cleared(at, :free, now, series.earlier())
      and is_cleared(at, :train, now, series.earlier())
  }
}

spec fn is_borne_out(series: Series, track: Track) -> Bool {
  (if track.shows_a_rise() { shows_a_rise(series, track.tone) })
    and if track.is_cleared() { is_steady(series, track.tone) }
}

spec fn is_of_kind(series: Series, track: Track, kind: Kind) -> Bool {
  track.changes.size == series.recent().size
    and (if track.creep is some(:rose(_)) {
      any past in series.earlier() {
        has_risen_since(track.tone, :free, 2.0, series.latest(), past)
      }
    })
    and every at, change in track.changes {
      (if change is :rose(_) {
        any past in series.earlier() {
          has_risen_since(track.tone, kind, 1.5, series.recent()[at], past)
        }
      })
        and if change is :held | :unclear {
          is_cleared(track.tone, kind, series.recent()[at], series.earlier())
        }
    }
}

fn track_of(series: Series, at: Int, kind: Kind) -> Track {
  claim result.tone == at and is_of_kind(series, result, kind)

  (earlier, recent) = series.split()
  latest = recent[recent.size - 1]
  changes = recent.map(now => change_in(at, kind, now, earlier))
  creep = if kind is :free { creep_in(at, latest, earlier) } else { none }
  Track { tone: at, is_main: latest.bearings[at].tone.is_main, changes, creep }
}

// A tone has risen if either kind of peak has, and is in doubt if either is.
fn merged(series: Series, free: Track, train: Track) -> Track {
  proved require free.tone == train.tone
    and is_of_kind(series, free, :free)
    and is_of_kind(series, train, :train)
  claim result.tone == free.tone and is_borne_out(series, result)

  (earlier, recent) = series.split()
  changes = List.filled_by(recent.size, at => {
    match (free.changes[at], train.changes[at]) {
      (:rose(rise), _) | (_, :rose(rise)) => Change.rose(rise)
      (_, :may_have_risen) => :may_have_risen
      _ if is_muddled(free.tone, recent[at]) => :may_have_risen
      (change, _) => change
    }
  })

  is_in_doubt = free.creep is not some(:rose(_))
    and may_have_doubled(free.tone, recent[recent.size - 1], earlier)
  Track { ..free, changes, creep: if is_in_doubt { Change.may_have_risen } else { free.creep } }
}

// Whether a recording leaves it open which peak is the bearing's, or how much of it.
fn is_muddled(at: Int, analysis: Analysis) -> Bool {
  claim result == not is_plain(at, analysis)

  reading = analysis.bearings[at]
  reading.fits_two
    or (reading.tone.is_main
      and (has_shared_peak(at, :free, analysis) or has_shared_peak(at, :train, analysis)))
}

fn evidence_of(series: Series, track: Track, kind: Kind) -> Evidence? {
  // It lists every other part that may share the peak, as a check of that recording would.
  claim if result is some(item) {
    any position, analysis in series.analyses {
      item.taken == series.times[position]
        and analysis.bearings.get(track.tone) is some(it)
        and it.peak(kind) is some(peak)
        and lists_sharers(item.also, it.tone.part, peak, series.tones, analysis)
    }
  }

  (position, rise) = try track.rise_to_report(series)
  analysis = series.analyses[position]
  reading = analysis.bearings[track.tone]
  peak = reading.peak(kind) else panic("only a peak rises")
  also = also_from(reading.tone.part, peak, series.tones, analysis)
  Evidence.of(reading.tone, series.times[position], rise, also)
}
