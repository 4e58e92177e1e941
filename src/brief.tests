// The line that a mechanic copies to the work list.
import ./bearing { Bearing }
import ./synthetic {
  bearing_in, bearing_near, brief_of, compared, mesh_hertz, motor_hertz, Season, six_seasons, wave,
  Wave,
}

fn Brief.has_grown_by(self, factor: F64) -> Bool {
  @growth is some(growth) and 0.97 < growth / factor < 1.03
}

const doubling = [1.0, 1.0, 1.0, 2.0, 2.0, 2.0]

test "of two parts that are worse, a brief goes by the one that has grown most" {
  outer_race = (87.6, [0.1, 0.1, 0.1, 0.5, 0.5, 0.5])
  brief = brief_of(compared(six_seasons([(mesh_hertz, doubling), outer_race]), [bearing_in]))
  expect brief.verdict == :worse and brief.has_grown_by(5.0)
  expect brief.look_at == "bearing in"
  expect brief.counts == Counts { worse: 2, possibly_worse: 0, unknown: 0, steady: 4 }
}

test "a brief goes by a part that's worse, though one that's possibly worse has grown more" {
  brief = brief_of(compared(six_seasons([
    (mesh_hertz, doubling),
    (motor_hertz, [0.2, 0.2, 0.2, 0.2, 0.2, 2.0]),
  ])))
  expect brief.verdict == :worse and brief.has_grown_by(2.0)
  expect brief.look_at == "stage 1 mesh"
  expect brief.counts == Counts { worse: 1, possibly_worse: 1, unknown: 0, steady: 3 }
}

test "a brief's growth is that of the part's fastest-growing peak, and not its loudest" {
  brief = brief_of(compared(six_seasons([
    (motor_hertz, doubling),
    (49.5, [0.1, 0.1, 0.1, 0.1, 0.4, 0.1]),
  ])))
  expect brief.verdict == :worse and brief.has_grown_by(4.0)
}

test "a dead sensor's brief is unknown, with nothing to look at and no growth" {
  brief = brief_of(compared(six_seasons([(mesh_hertz, [1.0, 1.0, 1.0, 1.0, 1.0, 0.0])])))
  expect brief.verdict == :unknown and brief.look_at is none and brief.growth is none
  expect brief.counts == Counts { worse: 0, possibly_worse: 0, unknown: 5, steady: 0 }
}

test "one part in doubt keeps a brief from being steady" {
  brief =
    brief_of(compared(six_seasons([(mesh_hertz, [1.0; 6]), (74.25, [1.0; 6])]), [bearing_near]))
  expect brief.verdict == :unknown
  expect brief.counts == Counts { worse: 0, possibly_worse: 0, unknown: 1, steady: 5 }
}

// ## Shared peaks

test "a brief names both of two parts that the recordings can't tell apart" {
  // The second mesh is at the first wheel's sideband below.
  seasons = [0.1, 0.3].map(level => Season { waves: [wave(486.75, level)] })
  brief = brief_of(compared(seasons, teeth: [(20, 60), (59, 71)]))
  expect brief.look_at == "stage 1 driven gear or stage 2 mesh"
}

test "a brief doesn't send anyone to a pinion alone by a peak in its wheel's row" {
  // The wheel's third sideband is the pinion's first, and it's the only one that grows.
  row: List<Wave> = [wave(495.0, 1.0), wave(503.25, 0.3), wave(511.5, 0.3)]
  seasons = [0.1, 0.3].map(level => Season { waves: row + [wave(519.75, level)] })
  brief = brief_of(compared(seasons, teeth: [(20, 60)]))
  expect brief.look_at == "stage 1 driver gear or stage 1 driven gear"
  expect brief.counts.worse == 1
}

test "a brief names every bearing that fits a shaft's growing peak" {
  twins = [bearing_near, Bearing { ..bearing_near, name: "near-2" }]
  brief = brief_of(compared(six_seasons([(mesh_hertz, [1.0; 6]), (74.25, doubling)]), twins))
  expect brief.look_at == "shaft 0 or bearing near or bearing near-2"
}

test "a brief names two bearings once each, however many growing peaks they share" {
  twins = [bearing_in, Bearing { ..bearing_in, name: "in-2" }]
  brief = brief_of(
    compared(six_seasons([(mesh_hertz, [1.0; 6]), (87.6, doubling), (175.2, doubling)]), twins)
  )
  expect brief.look_at == "bearing in or bearing in-2"
}

test "a brief names who shares the peak behind its verdict, though the part's own has grown more" {
  own = (motor_hertz, [0.2, 0.2, 0.2, 0.2, 0.2, 2.0])
  brief = brief_of(compared(six_seasons([own, (74.25, doubling)]), [bearing_near]))
  expect brief.verdict == :worse and brief.has_grown_by(10.0)
  expect brief.look_at == "shaft 0 or bearing near"
}

test "a shared peak that hasn't risen adds no part to a brief" {
  brief =
    brief_of(compared(six_seasons([(motor_hertz, doubling), (74.25, [1.0; 6])]), [bearing_near]))
  expect brief.look_at == "shaft 0"
}
