// Finds which shafts, gears and meshes are getting worse.
import ./bounds { has_risen_since, is_cleared }
import ./growth { change_in, creep_in }
import ./sensor
import ./series { Series }
import ./suspects { also_from }
import ./tones { Part }
import ./trends { Evidence, Trend }
import ./verdict { Track }

pub fn trend_of(series: Series, part: Part) -> Trend uses nothing {
  claim result.part == "{part}"

  // A part is `worse` if one of its tones rose in every recent recording, and `possibly_worse` if
  // any rose in only some, or has crept up.
  claim (result.verdict is :worse) == any at, tone in series.tones {
    tone.part == part and every change in track_of(series, at).changes { change is :rose(_) }
  }

  claim (result.verdict is :worse | :possibly_worse)
    == any at, tone in series.tones { tone.part == part and track_of(series, at).shows_a_rise() }

  // Neither a warning nor good news is given unless the levels show it.
  claim if result.verdict is :worse | :possibly_worse {
    any at, tone in series.tones {
      tone.part == part
        and (has_doubled(series, at) or any now in series.recent() {
          any past in series.earlier() { has_risen_since(at, now, past) }
        })
    }
  }

  claim if result.verdict is :steady {
    every at, tone in series.tones {
      if tone.part == part {
        every now in series.recent() { is_cleared(series.tones, at, now, series.earlier()) }
      }
    }
  }

  // No part is steady with a peak that no earlier recording could hear.
  claim if result.verdict is :steady {
    every at, tone in series.tones {
      if tone.part == part and any now in series.recent() { bounds.has_peak(now, at) } {
        any past in series.earlier() { bounds.is_heard(past, at) }
      }
    }
  }

  // However slowly a part has worn, it isn't steady if it may have doubled since its first level.
  claim if result.verdict is :steady {
    every at, tone in series.tones {
      if tone.part == part { has_not_doubled(series, at) }
    }
  }

  // A recording that isn't of a running gearbox clears no part.
  claim if result.verdict is :steady { sensor.is_running(series) }

  var tracks = List<Track>()
  for at, tone in series.tones {
    invariant every track in tracks {
      0 <= track.tone < at and series.tones[track.tone].part == part and is_borne_out(series, track)
    }

    invariant every track in tracks { identical(track, track_of(series, track.tone)) }
    invariant every done in 0..at {
      if series.tones[done].part == part {
        any track in tracks { track.tone == done }
      }
    }

    if tone.part == part { tracks.push(track_of(series, at)) }
  }

  Trend.of(series, part, tracks, tracks.filter_map(track => evidence_of(series, track)))
}

// Movement can only mislead by putting a reading's bounds on the wrong side of the truth. `levels`
// has the true level of each tone's vibration, which hasn't changed.
pub proof fn unchanged_is_never_worse(series: Series, part: Part, levels: [F64]) {
  require part is not :bearing(_)
  require levels.size == series.tones.size, every level in levels { bounds.is_measurable(level) }
  require every at, tone in series.tones {
    if tone.part == part {
      (every past in series.earlier() { bounds.is_not_understated(levels[at], past, at) })
        and every now in series.recent() { bounds.is_not_overstated(levels[at], now, at) }
    }
  }

  claim if series.trend_of(part) returns trend { trend.verdict is not :worse | :possibly_worse }

  prove every at, tone in series.tones {
    every now in series.recent() {
      every past in series.earlier() {
        if tone.part == part {
          not has_risen_since(at, now, past) and not bounds.has_doubled_since(at, now, past)
        }
      }
    }
  } by {
    bounds.same_level_has_not_risen(levels[at], at, now, past)
  }
}

// One tone, main or not, was at `level`, and has a peak of twice that in a recent recording.
pub proof fn doubled_is_never_steady(series: Series, at: Int, level: F64) {
  require 0 <= at < series.tones.size, bounds.is_measurable(level)
  require series.tones[at].part is not :bearing(_)
  require every past in series.earlier() { bounds.is_not_overstated(level, past, at) }
  require any now in series.recent() {
    bounds.has_peak(now, at) and bounds.is_not_understated(2.0 * level, now, at)
  }

  claim if series.trend_of(series.tones[at].part) returns trend { trend.verdict is not :steady }

  prove every now in series.recent() {
    every past in series.earlier() {
      if bounds.has_peak(now, at) and bounds.is_not_understated(2.0 * level, now, at) {
        not bounds.has_held_since(series.tones, at, now, past)
          and not bounds.peak_has_held_since(at, now, past)
      }
    }
  } by {
    bounds.doubled_level_has_not_held(level, series.tones, at, now, past)
  }
}

pub spec fn has_doubled(series: Series, at: Int) -> Bool {
  any position, past in series.earlier() {
    bounds.is_first(series.tones, at, series.earlier(), position)
      and bounds.has_doubled_since(at, series.latest(), past)
  }
}

pub spec fn has_not_doubled(series: Series, at: Int) -> Bool {
  every position, past in series.earlier() {
    if bounds.is_first(series.tones, at, series.earlier(), position) {
      not bounds.may_have_doubled(series.tones, at, series.latest(), past)
    }
  }
}

spec fn is_borne_out(series: Series, track: Track) -> Bool {
  series.tones.get(track.tone)?.is_main == track.is_main
    and (if track.creep is some(:rose(_)) { has_doubled(series, track.tone) })
    and (if track.creep is none | some(:held | :unclear) { has_not_doubled(series, track.tone) })
    and track.changes.size == series.recent().size
    and every at, change in track.changes {
      (if change is :rose(_) {
        any past in series.earlier() { has_risen_since(track.tone, series.recent()[at], past) }
      })
        and if change is :held or (change is :unclear and not track.is_main) {
          is_cleared(series.tones, track.tone, series.recent()[at], series.earlier())
        }
    }
}

fn track_of(series: Series, at: Int) -> Track {
  claim result.tone == at and is_borne_out(series, result)
  claim every position, now in series.recent() {
    identical(result.changes[position], change_in(series.tones, at, now, series.earlier()))
  }

  claim identical(result.creep, creep_in(series.tones, at, series.latest(), series.earlier()))

  (earlier, recent) = series.split()
  changes = recent.map(analysis => change_in(series.tones, at, analysis, earlier))
  creep = creep_in(series.tones, at, recent[recent.size - 1], earlier)
  Track { tone: at, is_main: series.tones[at].is_main, changes, creep }
}

fn evidence_of(series: Series, track: Track) -> Evidence? {
  // It lists every other part that may share the peak, as a check of that recording would.
  claim if result is some(item) {
    any position, analysis in series.analyses {
      item.taken == series.times[position]
        and suspects.lists_sharers(item.also, series.tones, analysis, track.tone)
    }
  }

  (recent, rise) = try track.rise_to_report(series)
  Evidence.of(
    series.tones[track.tone],
    series.times[recent],
    rise,
    also_from(track.tone, series.tones, series.analyses[recent]),
  )
}
