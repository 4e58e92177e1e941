// Gives a part its verdict, from how each of its tones has changed.
import ./change { Change, Rise }
import ./sensor
import ./series { Series }

// The most urgent is first.
pub table Verdict {
  worse
  possibly_worse
  unknown
  steady
}

// How one tone has changed in each of the recent recordings, and in the latest since its first
// level, if it has one.
pub data Track { tone: Int, is_main: Bool, changes: List<Change>, creep: Change? }
  where changes.size >= 1

// Returns the latest rise over the baseline, or else any over the first level, and the position of
// its recording.
pub fn Track.rise_to_report(self, series: Series) -> (Int, Rise)? {
  count = series.analyses.size
  for position, change in reverse @changes {
    if change is :rose(rise) { return (count - @changes.size + position, rise) }
  }

  if @creep is some(:rose(rise)) { (count - 1, rise) } else { none }
}

pub fn verdict_of(tracks: [Track], series: Series) -> Verdict {
  // No rise goes unreported, and there's no warning without one.
  claim (result is :worse | :possibly_worse) == any track in tracks { track.shows_a_rise() }

  // A part is only `worse` if one and the same tone rose in every recent recording.
  claim (result is :worse) == any track in tracks {
    every change in track.changes { change is :rose(_) }
  }

  // Doubt about a main tone, or about one that has had a peak, is never passed off as good news.
  // Nor is a faulty sensor's silence.
  claim (result is :steady)
    == ((every track in tracks { track.is_cleared() }) and not sensor.has_a_fault(series))

  if tracks.any(track => track.has(change => change is :rose(_))) {
    is_confirmed = tracks.any(track => track.changes.all(change => change is :rose(_)))
    return if is_confirmed { :worse } else { :possibly_worse }
  }

  if tracks.any(track => track.is_in_doubt()) or sensor.has_a_fault(series) {
    :unknown
  } else {
    :steady
  }
}

pub spec fn Track.shows_a_rise(self) -> Bool {
  @creep is some(:rose(_)) or any change in @changes { change is :rose(_) }
}

pub spec fn Track.is_cleared(self) -> Bool {
  (every change in @changes { @is_cleared_by(change) })
    and if @creep is some(change) { @is_cleared_by(change) }
}

spec fn Track.is_cleared_by(self, change: Change) -> Bool {
  change is :held or (change is :unclear and not @is_main)
}

fn Track.has(self, is_sought: fn(Change) -> Bool) -> Bool {
  @changes.any(change => is_sought(change)) or (@creep is some(change) and is_sought(change))
}

fn Track.is_in_doubt(self) -> Bool {
  @has(change => change is :may_have_risen or (change is :unclear and @is_main))
}
