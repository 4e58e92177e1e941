// Compares many recordings of one gearbox, to find which parts are getting worse.
import json { Json }
import ./analysis { Analysis }
import ./bearing_suspects { bearings_in }
import ./bearing_trends
import ./bounds { has_risen_since, is_cleared }
import ./change { Change, Rise }
import ./growth { change_in, creep_in }
import ./hums { Hums, Search }
import ./sensor
import ./suspects { also_from, rounded }
import ./tones { Part, parts_of, Tone }

// How many of the latest recordings are each compared with all those before them.
const max_recent = 3

// The most urgent is first.
pub table Verdict {
  worse
  possibly_worse
  unknown
  steady
}

pub data Trend is Json { part: Text, verdict: Verdict, evidence: List<Evidence> }

// A tone that rose, as the latest recording that shows the rise has it.
pub data Evidence {
  cause: Text,
  taken: Moment,
  amplitude: F64,
  baseline: F64,
  growth: F64,
  also: List<Text>,  // The other parts that this peak may be from.
}

pub fn Evidence.of(tone: Tone, taken: Moment, rise: Rise, take also: List<Text>) -> Evidence {
  Evidence {
    cause: tone.cause,
    taken,
    amplitude: rounded(rise.amplitude),
    baseline: rounded(rise.baseline),
    growth: rounded(rise.amplitude / rise.baseline, digits: 3),
    also,
  }
}

// Recordings of one gearbox, oldest first. A hum that passed for a part's peak could clear that
// part, so only `Series.of` makes one, and it always looks for them.
pub type Series {
  pub readonly tones: List<Tone>,
  pub readonly times: List<Moment>,
  pub readonly analyses: List<Analysis>,
}
  where 2 <= times.size
    and times.size == analyses.size
    and analyses.all(it => it.readings.size == tones.size)
    and analyses.all(it => it.bearings.size == analyses[0].bearings.size)

// How one tone has changed in each of the recent recordings, and in the latest since its first
// level, if it has one.
pub data Track { tone: Int, is_main: Bool, changes: List<Change>, creep: Change? }
  where changes.size >= 1

// The search for hums is slow, so `run` says where to run it. Only the search goes there, since a
// helper thread would have to hand back a copy of all the analyses.
pub fn Series.of<E>(
  tones: [Tone],
  take times: List<Moment>,
  take analyses: List<Analysis>,
  run: fn(Search) -> Hums fails E,
) -> Series {
  hums = run(Search { all: analyses, earlier_count: earlier_count(analyses.size) })
  for hum in hums.found { analyses[hum.recording].mark_as_hum(hum.place) }
  Series { tones: copy tones, times, analyses }
}

// Returns every part, with the bearings last.
pub fn Series.parts(self) -> List<Part> { parts_of(@tones) + bearings_in(@analyses[0]) }

pub fn Series.trend_of(self, part: Part) -> Trend uses nothing {
  claim if part is :bearing(_) {
    identical(result, bearing_trends.trend_of(self, part))
  } else {
    identical(result, @train_trend(part))
  }

  if part is :bearing(_) { bearing_trends.trend_of(self, part) } else { @train_trend(part) }
}

// For a shaft, gear or mesh.
fn Series.train_trend(self, part: Part) -> Trend {
  claim result.part == "{part}"

  // A part is `worse` if one of its tones rose in every recent recording, and `possibly_worse` if
  // any rose in only some, or has crept up.
  claim (result.verdict is :worse) == any at, tone in @tones {
    tone.part == part and every change in @track(at).changes { change is :rose(_) }
  }

  claim (result.verdict is :worse | :possibly_worse)
    == any at, tone in @tones { tone.part == part and @track(at).shows_a_rise() }

  // Neither a warning nor good news is given unless the levels show it.
  claim if result.verdict is :worse | :possibly_worse {
    any at, tone in @tones {
      tone.part == part
        and (@has_doubled(at) or any now in @recent() {
          any past in @earlier() { has_risen_since(at, now, past) }
        })
    }
  }

  claim if result.verdict is :steady {
    every at, tone in @tones {
      if tone.part == part {
        every now in @recent() { is_cleared(@tones, at, now, @earlier()) }
      }
    }
  }

  // No part is steady with a peak that no earlier recording could hear.
  claim if result.verdict is :steady {
    every at, tone in @tones {
      if tone.part == part and any now in @recent() { bounds.has_peak(now, at) } {
        any past in @earlier() { bounds.is_heard(past, at) }
      }
    }
  }

  // However slowly a part has worn, it isn't steady if it may have doubled since its first level.
  claim if result.verdict is :steady {
    every at, tone in @tones {
      if tone.part == part { @has_not_doubled(at) }
    }
  }

  // A recording that isn't of a running gearbox clears no part.
  claim if result.verdict is :steady { sensor.is_running(self) }

  var tracks = List<Track>()
  for at, tone in @tones {
    invariant every track in tracks {
      0 <= track.tone < at and @tones[track.tone].part == part and @is_borne_out(track)
    }

    invariant every track in tracks { identical(track, @track(track.tone)) }
    invariant every done in 0..at {
      if @tones[done].part == part {
        any track in tracks { track.tone == done }
      }
    }

    if tone.part == part { tracks.push(@track(at)) }
  }

  @trend_from(part, tracks, tracks.filter_map(track => @evidence(track)))
}

pub fn Series.trend_from(self, part: Part, tracks: [Track], evidence: [Evidence]) -> Trend {
  claim result.part == "{part}"
  claim (result.verdict is :worse | :possibly_worse) == any track in tracks { track.shows_a_rise() }
  claim (result.verdict is :worse) == any track in tracks {
    every change in track.changes { change is :rose(_) }
  }

  claim (result.verdict is :steady)
    == ((every track in tracks { track.is_cleared() }) and not sensor.has_a_fault(self))

  Trend {
    part: "{part}",
    verdict: verdict(tracks, self),
    evidence: evidence.sorted_by(item => -item.growth),
  }
}

// Movement can only mislead by putting a reading's bounds on the wrong side of the truth. `levels`
// has the true level of each tone's vibration, which hasn't changed.
pub proof fn unchanged_is_never_worse(series: Series, part: Part, levels: [F64]) {
  require part is not :bearing(_)
  require levels.size == series.tones.size, every level in levels { bounds.is_measurable(level) }
  require every at, tone in series.tones {
    if tone.part == part {
      (every past in series.earlier() { bounds.is_not_understated(levels[at], past, at) })
        and every now in series.recent() { bounds.is_not_overstated(levels[at], now, at) }
    }
  }

  claim if series.trend_of(part) returns trend { trend.verdict is not :worse | :possibly_worse }

  prove every at, tone in series.tones {
    every now in series.recent() {
      every past in series.earlier() {
        if tone.part == part {
          not has_risen_since(at, now, past) and not bounds.has_doubled_since(at, now, past)
        }
      }
    }
  } by {
    bounds.same_level_has_not_risen(levels[at], at, now, past)
  }
}

// One tone, main or not, was at `level`, and has a peak of twice that in a recent recording.
pub proof fn doubled_is_never_steady(series: Series, at: Int, level: F64) {
  require 0 <= at < series.tones.size, bounds.is_measurable(level)
  require series.tones[at].part is not :bearing(_)
  require every past in series.earlier() { bounds.is_not_overstated(level, past, at) }
  require any now in series.recent() {
    bounds.has_peak(now, at) and bounds.is_not_understated(2.0 * level, now, at)
  }

  claim if series.trend_of(series.tones[at].part) returns trend { trend.verdict is not :steady }

  prove every now in series.recent() {
    every past in series.earlier() {
      if bounds.has_peak(now, at) and bounds.is_not_understated(2.0 * level, now, at) {
        not bounds.has_held_since(series.tones, at, now, past)
          and not bounds.peak_has_held_since(at, now, past)
      }
    }
  } by {
    bounds.doubled_level_has_not_held(level, series.tones, at, now, past)
  }
}

pub fn most_urgent_first(trends: [Trend]) -> List<Trend> {
  claim result.size == trends.size
  claim every trend in trends { Int(result[0].verdict) <= Int(trend.verdict) }

  // One key for both would put a trend last, whatever its verdict, if its growth were NaN.
  by_growth = trends.sorted_by(trend => -(trend.evidence.first()?.growth else 0.0))
  by_growth.sorted_by(trend => Int(trend.verdict))
}

fn earlier_count(size: Size) -> Int { size - min(max_recent, size / 2) }

// Returns the earlier recordings, and the recent ones.
pub fn Series.split(self) -> ([Analysis], [Analysis]) {
  (@analyses[..earlier_count(@analyses.size)], @analyses[earlier_count(@analyses.size)..])
}

// The latest three recordings are recent, but never over half.
pub spec fn Series.recent(self) -> [Analysis] { @analyses[@earlier().size..] }

pub spec fn Series.earlier(self) -> [Analysis] {
  @analyses[..@analyses.size - min(3, @analyses.size / 2)]
}

pub spec fn Series.latest(self) -> Analysis { @analyses[@analyses.size - 1] }

pub spec fn Series.has_doubled(self, at: Int) -> Bool {
  any position, past in @earlier() {
    bounds.is_first(@tones, at, @earlier(), position)
      and bounds.has_doubled_since(at, @latest(), past)
  }
}

pub spec fn Series.has_not_doubled(self, at: Int) -> Bool {
  every position, past in @earlier() {
    if bounds.is_first(@tones, at, @earlier(), position) {
      not bounds.may_have_doubled(@tones, at, @latest(), past)
    }
  }
}

spec fn Series.is_borne_out(self, track: Track) -> Bool {
  @tones.get(track.tone)?.is_main == track.is_main
    and (if track.creep is some(:rose(_)) { @has_doubled(track.tone) })
    and (if track.creep is none | some(:held | :unclear) { @has_not_doubled(track.tone) })
    and track.changes.size == @recent().size
    and every at, change in track.changes {
      (if change is :rose(_) {
        any past in @earlier() { has_risen_since(track.tone, @recent()[at], past) }
      })
        and if change is :held or (change is :unclear and not track.is_main) {
          is_cleared(@tones, track.tone, @recent()[at], @earlier())
        }
    }
}

fn Series.track(self, at: Int) -> Track {
  claim result.tone == at and @is_borne_out(result)
  claim every position, now in @recent() {
    identical(result.changes[position], change_in(@tones, at, now, @earlier()))
  }

  claim identical(result.creep, creep_in(@tones, at, @latest(), @earlier()))

  (earlier, recent) = @split()
  changes = recent.map(analysis => change_in(@tones, at, analysis, earlier))
  creep = creep_in(@tones, at, recent[recent.size - 1], earlier)
  Track { tone: at, is_main: @tones[at].is_main, changes, creep }
}

fn Series.evidence(self, track: Track) -> Evidence? {
  // It lists every other part that may share the peak, as a check of that recording would.
  claim if result is some(item) {
    any position, analysis in @analyses {
      item.taken == @times[position]
        and suspects.lists_sharers(item.also, @tones, analysis, track.tone)
    }
  }

  (recent, rise) = try @rise_to_report(track)
  Evidence.of(
    @tones[track.tone],
    @times[recent],
    rise,
    also_from(track.tone, @tones, @analyses[recent]),
  )
}

// Returns the latest rise over the baseline, or else any over the first level, and the position of
// its recording.
pub fn Series.rise_to_report(self, track: Track) -> (Int, Rise)? {
  for position, change in reverse track.changes {
    if change is :rose(rise) { return (earlier_count(@analyses.size) + position, rise) }
  }

  if track.creep is some(:rose(rise)) { (@analyses.size - 1, rise) } else { none }
}

fn verdict(tracks: [Track], series: Series) -> Verdict {
  // No rise goes unreported, and there's no warning without one.
  claim (result is :worse | :possibly_worse) == any track in tracks { track.shows_a_rise() }

  // A part is only `worse` if one and the same tone rose in every recent recording.
  claim (result is :worse) == any track in tracks {
    every change in track.changes { change is :rose(_) }
  }

  // Doubt about a main tone, or about one that has had a peak, is never passed off as good news.
  // Nor is a faulty sensor's silence.
  claim (result is :steady)
    == ((every track in tracks { track.is_cleared() }) and not sensor.has_a_fault(series))

  if tracks.any(track => track.has(change => change is :rose(_))) {
    is_confirmed = tracks.any(track => track.changes.all(change => change is :rose(_)))
    return if is_confirmed { :worse } else { :possibly_worse }
  }

  if tracks.any(track => track.is_in_doubt()) or sensor.has_a_fault(series) {
    :unknown
  } else {
    :steady
  }
}

pub spec fn Track.shows_a_rise(self) -> Bool {
  @creep is some(:rose(_)) or any change in @changes { change is :rose(_) }
}

pub spec fn Track.is_cleared(self) -> Bool {
  (every change in @changes { @is_cleared_by(change) })
    and if @creep is some(change) { @is_cleared_by(change) }
}

spec fn Track.is_cleared_by(self, change: Change) -> Bool {
  change is :held or (change is :unclear and not @is_main)
}

fn Track.has(self, is_sought: fn(Change) -> Bool) -> Bool {
  @changes.any(change => is_sought(change)) or (@creep is some(change) and is_sought(change))
}

fn Track.is_in_doubt(self) -> Bool {
  @has(change => change is :may_have_risen or (change is :unclear and @is_main))
}
