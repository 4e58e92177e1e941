// Compares many recordings of one gearbox, to find which parts are getting worse.
import json { Json }
import ./analysis { Analysis }
import ./growth { Change, change_in }
import ./suspects { other_parts, rounded }
import ./tones { Part, Tone }

// How many of the latest recordings are each compared with all those before them.
const max_recent = 3

// The most urgent is first.
pub table Verdict {
  worse
  possibly_worse
  unknown
  steady
}

pub data Trend is Json { part: Text, verdict: Verdict, evidence: List<Evidence> }

// A tone that rose, as the latest recording that shows the rise has it.
pub data Evidence {
  cause: Text,
  taken: Moment,
  amplitude: F64,
  baseline: F64,
  growth: F64,
  also: List<Text>,  // The other parts that this peak may be from.
}

// Recordings of one gearbox, oldest first.
pub data Series { tones: List<Tone>, times: List<Moment>, analyses: List<Analysis> }
  where 2 <= times.size and times.size == analyses.size

// How one tone has changed, in each of the recent recordings.
data Track { tone: Int, is_main: Bool, changes: List<Change> } where changes.size >= 1

pub fn Series.trend_of(self, part: Part) -> Trend uses nothing {
  var tracks = List<Track>()
  for at, tone in @tones {
    if tone.part == part { tracks.push(@track(at)) }
  }

  evidence = tracks.filter_map(track => @evidence(track)).sorted_by(item => -item.growth)
  Trend { part: "{part}", verdict: verdict(tracks), evidence }
}

pub fn most_urgent_first(trends: [Trend]) -> List<Trend> {
  trends.sorted_by(trend => (Int(trend.verdict), -(trend.evidence.first()?.growth else 0.0)))
}

fn Series.earlier_count(self) -> Int { @analyses.size - min(max_recent, @analyses.size / 2) }

fn Series.track(self, at: Int) -> Track {
  (earlier, recent) = (@analyses[..@earlier_count()], @analyses[@earlier_count()..])
  changes = recent.map(analysis => change_in(@tones, at, analysis, earlier))
  Track { tone: at, is_main: @tones[at].is_main, changes }
}

fn Series.evidence(self, track: Track) -> Evidence? {
  tone = @tones[track.tone]
  for position, change in reverse track.changes {
    :rose(rise) = change else continue
    recent = @earlier_count() + position
    return Evidence {
      cause: tone.cause,
      taken: @times[recent],
      amplitude: rounded(rise.amplitude),
      baseline: rounded(rise.baseline),
      growth: rounded(rise.amplitude / rise.baseline, digits: 3),
      also: other_parts(tone.part, @tones, @analyses[recent], rise.span),
    }
  }

  none
}

fn verdict(tracks: [Track]) -> Verdict {
  // No rise goes unreported, and there's no warning without one.
  claim (result is :worse | :possibly_worse) == any track in tracks {
    any change in track.changes { change is :rose(_) }
  }

  // A part is only `worse` if one and the same tone rose in every recent recording.
  claim (result is :worse) == any track in tracks {
    every change in track.changes { change is :rose(_) }
  }

  // Doubt about a main tone, or about one that has had a peak, is never passed off as good news.
  claim (result is :steady) == every track in tracks {
    every change in track.changes {
      change is :held or (change is :unclear and not track.is_main)
    }
  }

  if tracks.any(track => track.changes.any(change => change is :rose(_))) {
    is_confirmed = tracks.any(track => track.changes.all(change => change is :rose(_)))
    return if is_confirmed { :worse } else { :possibly_worse }
  }

  if tracks.any(track => track.is_in_doubt()) { :unknown } else { :steady }
}

fn Track.is_in_doubt(self) -> Bool {
  @changes.any(change => change is :may_have_risen or (change is :unclear and @is_main))
}
