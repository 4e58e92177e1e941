// Follows a gear's sidebands outward from its mesh. A broken tooth makes many more of them than the
// gear has tones, and they can fall on any other part's.
import ./analysis { Reading }
import ./movement { leeway, Placed, Survey }
import ./spectrum { Nanohertz }
import ./tones { Part, Tone }
import ./vibrations { may_have_thrown, Vibration }

// Says of each of the train's tones whether its peak is in an unbroken row of this gear's.
// `on_bearings` has the frequency of each of the bearings' peaks that is.
pub data Sidebands { gear: Part, fall_on: List<Bool>, on_bearings: List<Nanohertz> }

pub fn sidebands_of(
  gear: Part,
  survey: Survey,
  tones: [Tone],
  readings: [Reading],
  bearing_peaks: [Vibration],
) -> Sidebands {
  claim result.fall_on.size == readings.size

  shaft = tones.find_where(it => it.is_main and it.part == gear.turns_with())
    else panic("a gear has a shaft")
  spacing = survey.scale.tones[shaft]  // It's 0 for a shaft that's slower than a nanohertz.
  var fall_on = List.filled(readings.size, false), on_bearings = List<Nanohertz>()
  for first, tone in tones {
    begins_row = tone.part == gear and tone.sideband.abs() == 1 and readings[first] is :peak(_, _)
    if not begins_row or spacing == 0 { continue }

    var row = Row { survey, first, step: tone.sideband * spacing }
    row.follow()
    for at, reading in readings {
      if reading is :peak(found, _) and row.may_have_made(found) { fall_on[at] = true }
    }

    for found in bearing_peaks {
      if row.may_have_made(found) { on_bearings.push_unique(found.frequency) }
    }
  }

  Sidebands { gear, fall_on, on_bearings }
}

// The sidebands on one side of one of a mesh's frequencies, as far as the first that has no peak.
type Row {
  survey: read Survey,
  first: Int,  // The position of its first sideband among the tones.
  step: Int,   // From each sideband to the next. It's negative below the mesh.
  length: Int = 1,
  peaks: List<Placed> = [],  // From the mesh outward.
} where step != 0

fn Row.follow(edit self) {
  for passed in 0..@survey.placed.size {
    placed = @survey.placed[if @step > 0 { passed } else { @survey.placed.size - 1 - passed }]
    is_first = placed.span is some(span) and span.has(@first)
    if @peaks.is_empty() and not is_first { continue }

    (nearest, farthest) = @numbers_of(placed)
    if not is_first and nearest > @length + 1 { return }
    if is_first or (nearest <= farthest and @is_in_step(placed)) {
      @peaks.push(placed)
      @length = max(@length, farthest)
    }
  }
}

// Returns the numbers of the nearest and the farthest sideband that fit a peak, or are too close to
// tell from it. If there's none, the nearest is the higher.
fn Row.numbers_of(self, placed: Placed) -> (Int, Int) {
  low = min(placed.band.low, placed.peak.frequency - @survey.scale.resolution) - @mesh()
  high = max(placed.band.high, placed.peak.frequency + @survey.scale.resolution) - @mesh()
  (inner, outer) = if @step > 0 { (low, high) } else { (-high, -low) }
  (inner.ceil_div(@step.abs()), outer.floor_div(@step.abs()))
}

fn Row.mesh(self) -> Int { @survey.scale.tones[@first] - @step }

// A wide tolerance lets a peak fit the place of a sideband that's missing. But at an even speed,
// each sideband is just one step beyond the last.
fn Row.is_in_step(self, placed: Placed) -> Bool {
  if @survey.movement is :moved { return true }
  slack = @survey.scale.resolution + leeway(@step.abs(), @survey.tolerance)
  for inner in reverse @peaks {
    excess = (placed.peak.frequency - inner.peak.frequency).abs() - @step.abs()
    if excess >= -slack { return excess <= slack }
  }

  false
}

// Whether one of a vibration's peaks is in this row, or a swing may have thrown it from there.
fn Row.may_have_made(self, found: Vibration) -> Bool {
  @has_a_peak_of(found) or (@survey.movement is :moved and @may_have_thrown(found))
}

// A vibration's band covers those of its own peaks, and no other's.
fn Row.has_a_peak_of(self, found: Vibration) -> Bool {
  next = @peaks.partition_point(it => {
    if @step > 0 { it.band.low < found.band.low } else { it.band.high > found.band.high }
  })

  @peaks.get(next) is some(it) and found.band.low <= it.band.low and it.band.high <= found.band.high
}

// It's enough to try the sideband on each side of it.
fn Row.may_have_thrown(self, found: Vibration) -> Bool {
  inner = min((found.summit - @mesh()) / @step, @length)
  any number in max(inner, 1)..min(inner + 1, @length) + 1 {
    Nanohertz.of(@mesh() + number * @step) is some(sideband)
      and may_have_thrown(@survey, sideband, found)
  }
}
