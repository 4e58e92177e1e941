// Finds the earlier peaks that stayed at their frequency when the speed changed. Those are hums
// from outside the train, so they say nothing of the part that they happened to fit.
import ./analysis { Analysis, Place }
import ./bearing_peaks { Kind }
import ./lines { Line, total, within }
import ./matching { Band }
import ./shift { Shift }
import ./vibrations { Vibration }

// Holding each of 5,000 recordings against every other would take hours. So it's held against this
// many on each side of it, the recent ones, and the slowest and the fastest.
const neighbors = 8

pub data Hum { recording: Int, place: Place }

// Only a search makes one, so an empty list can't stand in for that.
pub type Hums { pub readonly found: List<Hum> }

// It looks in the earlier recordings, which are the first of them all.
pub data Search { all: [Analysis], earlier_count: Int }

pub fn Search.run(self) -> Hums uses nothing {
  (all, count) = (@all, @earlier_count)
  extremes = [all.find_min_by(it => it.rpm), all.find_max_by(it => it.rpm)].filter_map(it => it)
  var found = List<Hum>()
  for recording in 0..count {
    var places = Set<Place>()
    for at, other in all {
      is_chosen = (at - recording).abs() <= neighbors or at >= count or extremes.has(at)
      if is_chosen and at != recording { places.extend(Pair.of(all[recording], other).hums()) }
    }

    for place in places { found.push(Hum { recording, place }) }
  }

  Hums { found }
}

// An earlier recording, and another that may show which of its peaks are hums.
type Pair { past: read Analysis, other: read Analysis, shift: Shift }

fn Pair.of(past: Analysis, other: Analysis) -> Pair {
  Pair { past, other, shift: Shift.shown(past, other) }
}

fn Pair.hums(self) -> List<Place> {
  var found = List<Place>()
  if not @has_changed_speed() { return found }
  for at, reading in @past.readings {
    :peak(was, span) = reading else continue
    own = @other.peak_at(at)
    expected = @shift.destination(Band.at(was.summit))

    // A low frequency hardly moves, but a small change can still take its tone off a hum.
    is_lone = span.end - span.start == 1
    has_stayed = @at_summit(was).any(line => {
      is_own = own is some(it) and it.extent.has(line.frequency)
      (not expected.has(line.frequency) or (is_lone and not is_own))
        and not @is_coincidence(line, was, own)
    })

    if has_stayed { found.push(:train(at)) }
  }

  // A bearing's own peak may slip to anywhere that it fits.
  for at, reading in @past.bearings {
    then = @other.bearings[at]
    for kind in Kind.all {
      was = reading.peak(kind)?.vibration else continue
      has_stayed = @at_summit(was).any(line => {
        not then.window.fit.has(line.frequency)
          and not @is_coincidence(line, was, then.peak(kind)?.vibration)
      })

      if has_stayed { found.push(:bearing(at, kind)) }
    }
  }

  found
}

// A mistyped speed takes the tones off all their peaks, so the given ones only count if there's no
// mesh to go by.
fn Pair.has_changed_speed(self) -> Bool {
  if @past.rpm != @other.rpm and @past.meshes.all(at => @past.peak_at(at) is none) { return true }
  any at in 0..@past.readings.size {
    @past.peak_at(at) is some(was)
      and @other.peak_at(at) is some(own)
      and (own.summit - was.summit).abs() > @shift.slack
      and @at_summit(was).all(line => line.amplitude < was.tallest / 2.0)
  }
}

// Returns the other recording's peaks that are where a past one was.
fn Pair.at_summit(self, was: Vibration) -> [Line] {
  within(@other.lines, @shift.around(Band.at(was.summit)))
}

// Whether a past peak has plainly become its tone's `own`, and left its place to a line that's too
// faint to be it, or that the speed brought from elsewhere.
fn Pair.is_coincidence(self, line: Line, was: Vibration, own: Vibration?) -> Bool {
  half = was.amplitude / 2.0
  sources = within(@past.lines, @shift.origin(Band.at(line.frequency)))
  brought = total(sources.filter(it => not was.extent.has(it.frequency)))
  own is some(it)
    and it.amplitude >= min(line.amplitude, half)
    and (line.amplitude < half or brought >= line.amplitude / 2.0)
}
