// Finds which bearings are getting worse, by the verdicts that the train's own parts get.
import ./analysis { Analysis }
import ./bearing_growth { change_in, creep_in, has_shared_peak, may_have_doubled }
import ./bearing_peaks { Kind }
import ./bearing_suspects { also_from }
import ./change { Change }
import ./tones { Part }
import ./trends { Evidence, Series, Track, Trend }

pub fn trend_of(series: Series, part: Part) -> Trend uses nothing {
  var tracks = List<Track>(), evidence = List<Evidence>()
  for at, reading in series.analyses[0].bearings {
    if reading.tone.part != part { continue }
    (free, train) = (track_of(series, at, :free), track_of(series, at, :train))
    tracks.push(merged(series, free, train))
    if evidence_of(series, free, :free) is some(item) { evidence.push(item) }
    if evidence_of(series, train, :train) is some(item) { evidence.push(item) }
  }

  series.trend_from(part, tracks, evidence)
}

fn track_of(series: Series, at: Int, kind: Kind) -> Track {
  (earlier, recent) = series.split()
  latest = recent[recent.size - 1]
  changes = recent.map(now => change_in(at, kind, now, earlier))
  creep = if kind is :free { creep_in(at, latest, earlier) } else { none }
  Track { tone: at, is_main: latest.bearings[at].tone.is_main, changes, creep }
}

// A tone has risen if either kind of peak has, and is in doubt if either is.
fn merged(series: Series, free: Track, train: Track) -> Track {
  (earlier, recent) = series.split()
  changes = List.filled_by(recent.size, at => {
    match (free.changes[at], train.changes[at]) {
      (:rose(rise), _) | (_, :rose(rise)) => Change.rose(rise)
      (_, :may_have_risen) => :may_have_risen
      _ if is_muddled(free.tone, recent[at]) => :may_have_risen
      (change, _) => change
    }
  })

  is_in_doubt = free.creep is not some(:rose(_))
    and may_have_doubled(free.tone, recent[recent.size - 1], earlier)
  Track { ..free, changes, creep: if is_in_doubt { Change.may_have_risen } else { free.creep } }
}

// Whether a recording leaves it open which peak is the bearing's, or how much of it.
fn is_muddled(at: Int, analysis: Analysis) -> Bool {
  reading = analysis.bearings[at]
  reading.fits_two
    or (reading.tone.is_main and Kind.all.any(kind => has_shared_peak(at, kind, analysis)))
}

fn evidence_of(series: Series, track: Track, kind: Kind) -> Evidence? {
  (position, rise) = try series.rise_to_report(track)
  analysis = series.analyses[position]
  reading = analysis.bearings[track.tone]
  peak = reading.peak(kind) else panic("only a peak rises")
  also = also_from(reading.tone.part, peak, series.tones, analysis)
  Evidence.of(reading.tone, series.times[position], rise, also)
}
