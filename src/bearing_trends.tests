// What a comparison tells a mechanic of a gearbox's bearings.
import ./analysis { Analysis, analyze }
import ./bearing { Bearing }
import ./spectrum { in_hertz }
import ./state { Name }
import ./synthetic {
  all_of, bearing_in, bearing_near, bearing_out, compared, Fault, is_about, mesh_hertz, Motion,
  on_one_stage, one_stage, Season, six_seasons, Take, verdicts, wave, Wave, yearly,
}
import ./verdict { Verdict }

// The mesh is at 1. Beside it is the outer race of "in", which slips by another amount each season.
fn slipping(levels: [F64; 6], harmonic: F64 = 1.0) -> List<Season> {
  places = [88.7, 87.4, 88.1, 87.2, 88.5, 87.6]
  List.filled_by(6, at => Season { mesh: 1.0, waves: [wave(harmonic * places[at], levels[at])] })
}

const wearing = [0.05, 0.05, 0.1, 0.5, 1.0, 2.0]
const creeping = [1.0, 1.5, 1.8, 2.0, 2.1, 2.2]

test "a bearing is followed from season to season, wherever it slips to" {
  series = compared(slipping(wearing), [bearing_in, bearing_out])
  expect verdicts(series) == "worse {all_of(6, :steady)}"
  expect trend_of(series, :bearing("in")).evidence is [item]
    and is_about(item, 2.0, 0.05)
    and item.cause == "1x outer race"
    and item.taken == series.times[5]
  expect verdicts(compared(slipping([0.3; 6]), [bearing_in, bearing_out])) == all_of(7, :steady)
}

test "a bearing that has crept up to twice its first level is possibly worse" {
  trend = trend_of(compared(slipping(creeping), [bearing_in]), :bearing("in"))
  expect trend.verdict == :possibly_worse and trend.evidence is [item] and is_about(item, 2.2, 1.0)
}

test "a bearing isn't steady beside a hum that fits it" {
  (harmonic, motion) = (each(1.0, 2.0), each(Motion {}, Motion { swing: 0.001_5, period: 1.5 }))
  seasons = slipping([0.1, 0.1, 0.1, 0.3, 0.3, 0.3], harmonic).map(it => {
    Season { ..it, waves: it.waves + [wave(90.0 * harmonic, 1.0)], motion }
  })

  expect trend_of(compared(seasons, [bearing_in, bearing_out]), :bearing("in")).verdict == :unknown
}

test "two bearings that share a growing peak are both worse, and neither is cleared by one that holds" {
  twins = [bearing_in, Bearing { ..bearing_in, name: "in-2" }]
  series = compared(slipping(wearing), twins)
  expect verdicts(series) == "worse worse {all_of(5, :steady)}"
  expect trend_of(series, :bearing("in")).evidence.map(it => it.also.join(",")) == ["bearing in-2"]
  expect trend_of(series, :bearing("in-2")).evidence.map(it => it.also.join(",")) == ["bearing in"]
  expect verdicts(compared(slipping([0.3; 6]), twins)) == "unknown unknown {all_of(5, :steady)}"
}

test "a harmonic that two bearings share leaves them steady, unless it has crept up" {
  twins = [bearing_in, Bearing { ..bearing_in, name: "in-2" }]
  expect verdicts(compared(slipping([0.3; 6], 2.0), twins)) == all_of(7, :steady)
  expect verdicts(compared(slipping(creeping, 2.0), twins))
    == "unknown unknown {all_of(5, :steady)}"
}

test "a peak that slips into another of its own bearing's windows is still steady" {
  // Twice the inner race fits from 262.05 Hz, and three times the outer from 260.23.
  seasons = [261.0, 261.0, 261.0, 266.0, 266.0, 266.0].map(it => Season {
    mesh: 1.0,
    waves: [wave(it, 0.3)],
  })

  expect verdicts(compared(seasons, [bearing_in])) == all_of(6, :steady)
}

test "an unchanged peak that slips into another bearing's window makes neither worse" {
  lower = Bearing { ..bearing_in, name: "lower", outer: 3.5 }
  seasons =
    [90.0, 90.0, 90.0, 87.6, 87.6, 87.6].map(it => Season { mesh: 1.0, waves: [wave(it, 0.3)] })
  expect verdicts(compared(seasons, [bearing_in, lower])) == "unknown unknown {all_of(5, :steady)}"
}

// ## Beside the train's own peaks

// The mesh is at 1, and "near" fits both its own peak and the one at three times the motor's speed.
fn beside_shaft(shaft: [F64; 6], bearing: [F64; 6], motion: Motion = Motion {}) -> Series {
  seasons = six_seasons([(mesh_hertz, [1.0; 6]), (74.25, shaft), (75.8, bearing)])
  compared(seasons.map(it => Season { ..it, motion }), [bearing_near])
}

test "a bearing whose main frequency fits a shaft's peak is unknown" {
  series = beside_shaft([1.0; 6], [0.0; 6])
  expect verdicts(series) == "unknown {all_of(5, :steady)}"
    and trend_of(series, :bearing("near")).verdict == :unknown
}

test "a bearing is steady though a harmonic of it fits a mesh that holds" {
  beside = Bearing { ..bearing_in, inner: 7.7 }  // Three times that is 571.7 Hz.
  expect verdicts(compared(slipping([0.3; 6]), [beside])) == all_of(6, :steady)
}

test "a loud shaft doesn't hide a bearing's growth" {
  series = beside_shaft(
    [1.0; 6],
    [0.0, 0.0, 0.0, 0.2, 0.2, 0.2],
    each(Motion {}, Motion { drift: 0.001_5 }),
  )
  expect verdicts(series) == "worse {all_of(5, :steady)}"
  expect trend_of(series, :bearing("near")).evidence is [item]
    and item.amplitude.to_fixed(2) == "0.20"
    and item.also.is_empty()
}

test "a loud mesh doesn't hide the growth of a bearing's peak that's just beyond its tolerance" {
  beside = Bearing { ..bearing_in, outer: 23.1 }
  seasons = [0.0, 0.0, 0.0, 0.2, 0.2, 0.2].map(it => Season { mesh: 1.0, waves: [wave(570.8, it)] })
  expect verdicts(compared(seasons, [beside])) == "worse {all_of(5, :steady)}"
}

test "when a shaft's peak grows, it and the bearing that fits it each list the other" {
  series = beside_shaft([0.1, 0.1, 0.1, 0.3, 0.3, 0.3], [1.0; 6])
  expect verdicts(series) == "worse worse {all_of(4, :steady)}"
  expect series.trend_of(:shaft(0)).evidence is [own] and own.also == ["bearing near"]
  expect trend_of(series, :bearing("near")).evidence is [item]
    and is_about(item, 0.3, 0.1)
    and item.also == ["shaft 0"]
}

test "a bearing that has risen is worse, though its peak has slipped into a shaft's" {
  seasons = [(75.8, 0.1), (75.8, 0.1), (75.8, 0.1), (75.8, 0.5), (74.25, 0.5), (75.8, 0.5)].map(
    ((hertz, level)) => Season { mesh: 1.0, waves: [wave(hertz, level)] }
  )
  expect trend_of(compared(seasons, [bearing_near]), :bearing("near")).verdict == :worse
}

test "a bearing isn't worse for a swing's having mixed it into its mesh, then or now" {
  motions = [Motion { swing: 0.001, period: 3.0 }, Motion {}]
  beside = Bearing { ..bearing_in, outer: 23.1 }
  analyses = each(motions, [motions[1], motions[0]]).map(motion => {
    Season { mesh: 1.0, waves: [wave(571.3, 0.1)], motion }.analyzed([beside])
  })

  expect trend_of(yearly(one_stage(), analyses), :bearing("in")).verdict == :unknown
}

test "a bearing's peak in a gear's row keeps its verdict, and lists the gear" {
  row = Bearing { name: "row", shaft: 0, outer: 23.7, inner: 7, roller: 4.3, slip_percent: 0.5 }
  (latest, verdict) = each((0.3, Verdict.steady), (0.6, Verdict.worse))
  sidebands = [1.0, 2.0, 3.0].map(it => mesh_hertz + it * mesh_hertz / 97.0)
  seasons =
    [0.3, latest].map(level => Season { mesh: 1.0, waves: sidebands.map(it => wave(it, level)) })
  trend = trend_of(compared(seasons, [row]), :bearing("row"))
  expect trend.verdict == verdict and trend.evidence.all(it => it.also == ["stage 1 driven gear"])
}

// ## What a recording can't vouch for

test "a bearing's peak doesn't keep a recording from being dead" {
  seasons = List.filled(6, Season { waves: [wave(88.7, 0.3)] })
  expect verdicts(compared(seasons, [bearing_in, bearing_out])) == all_of(7, :unknown)
}

test "a bearing that's too slow for a recording is unknown" {
  analyses = each([0.25, 30.0], [30.0, 0.25])
    .map(it => Season { mesh: 1.0, seconds: it }.analyzed([bearing_out]))
  expect trend_of(yearly(one_stage(), analyses), :bearing("out")).verdict == :unknown
}

test "a bearing that holds is steady while the speed swings" {
  motion = Motion { swing: 0.001_5, period: each(1.5, 3.0, 7.0) }
  seasons = slipping([0.3; 6]).map(it => Season { ..it, motion })
  expect trend_of(compared(seasons, [bearing_in]), :bearing("in")).verdict == :steady
}

// ## Drawn seasons

// Each has its own length, tolerance and movement, and a slip for the first bearing.
type Seasons = List<(Take, u8)> where 2 <= it.size <= 4

// The motor turns at 5 Hz. It and the mesh vibrate along with `waves`.
fn drawn_recording(bearings: [Bearing], waves: [Wave], made: Take) -> Analysis {
  signal = made.signal(waves + [wave(5.0, 0.3), wave(115.0, 1.0)], 512, made.motion())
  analyze(one_stage(), made.speed(300), signal, on_one_stage(bearings))
}

// The inner race and the roller are out of hearing, which would leave any bearing unknown.
fn audible(fault: Fault, name: Name) -> Bearing {
  Bearing { ..fault.bearing(name), inner: fault.figure, roller: fault.figure }
}

fn expect_unchanged_not_worse(faults: [Fault; 2], seasons: Seasons) {
  (bearings, waves) =
    ([audible(faults[0], "a"), audible(faults[1], "b")], faults.map(it => it.wave()))
  series = yearly(one_stage(), seasons.map(((made, _)) => drawn_recording(bearings, waves, made)))

  // Two vibrations that a recording can't resolve add up or cancel in it.
  resolution = series.analyses.map(it => in_hertz(it.resolution)).max() else panic("there are two")
  if [waves[0].hertz, 115.0].any(it => (it - waves[1].hertz).abs() <= resolution) { return }
  if (waves[0].hertz - 115.0).abs() <= resolution { return }
  for it in bearings {
    expect trend_of(series, :bearing(it.name)).evidence.is_empty()
  }
}

test "an unchanged bearing is never worse, however each season is recorded" (
  faults: [Fault; 2],
  seasons: Seasons,
) {
  expect_unchanged_not_worse(faults, seasons)
}

fn expect_doubled_not_steady(faults: [Fault; 2], seasons: Seasons, harmonic: F64) {
  bearings = [audible(faults[0], "a"), audible(faults[1], "b")]
  recordings = List.filled_by(seasons.size, at => {
    (made, slipped) = seasons[at]
    own = Fault { ..faults[0], slipped }.wave()
    growth = 1.0 + 1.2 * F64(at) / F64(seasons.size - 1)
    ([wave(harmonic * own.hertz, growth * own.amplitude), faults[1].wave()], made)
  })

  series =
    yearly(one_stage(), recordings.map(((waves, made)) => drawn_recording(bearings, waves, made)))
  plain = yearly(one_stage(), recordings.map(((waves, made)) => drawn_recording([], waves, made)))
  for part in plain.parts() {
    (before, after) = (plain.trend_of(part), series.trend_of(part))
    expect after.verdict == before.verdict
    expect after.evidence.map(it => Evidence {
      ..it,
      also: it.also.filter(name => not name.starts_with("bearing")),
    }) == before.evidence
  }

  // It has a free peak of its own, in the first season and the last.
  is_plain = [0, seasons.size - 1].all(at => {
    own = recordings[at].0[0]
    plain.analyses[at].unexplained.any(it => {
      (in_hertz(it.frequency) / (1.0 + recordings[at].1.motion().offset) / own.hertz - 1.0).abs()
          < 0.01
        and (it.amplitude / own.amplitude - 1.0).abs() < 0.05
    })
  })

  expect trend_of(series, :bearing("a")).verdict != :steady or not is_plain
}

test "a doubled free peak is never steady, and bearings change no other part's trend" (
  faults: [Fault; 2],
  seasons: Seasons,
  is_harmonic: Bool,
) {
  expect_doubled_not_steady(faults, seasons, if is_harmonic { 2.0 } else { 1.0 })
}

test "a slow motor that carries a free peak onto a gear's tone isn't growth" {
  faults = [
    Fault { figure: 37.711, slip: 0.5, slipped: 16, loudness: 193 },
    Fault { figure: 42.167, slip: 10, slipped: 187, loudness: 68 },
  ]
  takes = [
    Take { tolerance: 43, length: 154, shares: [82, 0, -18], period: 190, phase: 164, seed: 121 },
    Take { tolerance: 246, length: 96, shares: [-103, 0, 0], period: 29, phase: 249, seed: 92 },
  ]
  expect_unchanged_not_worse(faults, takes.map(made => (made, u8(0))))
}

test "a slow motor that carries another bearing's shared peak into a window isn't growth" {
  faults = [
    Fault { figure: 22.186, slip: 2, slipped: 27, loudness: 56 },
    Fault { figure: 10.152, slip: 2, slipped: 48, loudness: 151 },
  ]
  takes = [
    Take { tolerance: 197, length: 216, shares: [0, -72, -53], period: 232, phase: 29, seed: 146 },
    Take { tolerance: 233, length: 27, shares: [-114, 0, 95], period: 157, phase: 67, seed: 86 },
    Take { tolerance: 249, length: 130, shares: [-47, 0, 35], period: 225, phase: 86, seed: 39 },
  ]
  expect_unchanged_not_worse(faults, takes.map(made => (made, u8(0))))
}

test "a side peak of two bearings that have run together isn't growth" {
  faults = [
    Fault { figure: 26.003, slip: 2, slipped: 88, loudness: 2 },
    Fault { figure: 26.753, slip: 0, slipped: 85, loudness: 171 },
  ]
  takes = [
    Take { tolerance: 132, length: 195, shares: [16, 0, -123], period: 232, phase: 236, seed: 114 },
    Take { tolerance: 70, length: 122, shares: [0, 0, 12], period: 183, phase: 223, seed: 75 },
    Take { tolerance: 166, length: 169, shares: [0, 0, 120], period: 19, phase: 10, seed: 86 },
    Take { tolerance: 52, length: 159, shares: [4, 0, -49], period: 220, phase: 211, seed: 40 },
  ]
  expect_unchanged_not_worse(faults, takes.map(made => (made, u8(0))))
}

test "a bearing's shared peak that a wide tolerance has gathered with the mesh's isn't growth" {
  faults = [
    Fault { figure: 22.967, slip: 10, slipped: 21, loudness: 221 },
    Fault { figure: 23.979, slip: 0.5, slipped: 252, loudness: 96 },
  ]
  takes = [
    Take { tolerance: 148, length: 100, shares: [0, 0, -9], period: 76, phase: 166, seed: 251 },
    Take { tolerance: 150, length: 92, shares: [0, 48, 32], period: 200, phase: 217, seed: 101 },
    Take { tolerance: 218, length: 133, shares: [0, 19, 0], period: 236, phase: 60, seed: 66 },
    Take { tolerance: 76, length: 179, shares: [0, 3, -90], period: 40, phase: 60, seed: 93 },
  ]
  expect_unchanged_not_worse(faults, takes.map(made => (made, u8(0))))
}

test "a bearing's shared peak that a swing has split in two isn't growth" {
  faults = [
    Fault { figure: 23.601, slip: 2, slipped: 138, loudness: 196 },
    Fault { figure: 14.348, slip: 2, slipped: 200, loudness: 86 },
  ]
  takes = [
    Take { tolerance: 24, length: 159, shares: [0, 0, -13], period: 196, phase: 94, seed: 88 },
    Take { tolerance: 109, length: 152, shares: [-41, -33, 15], period: 201, phase: 20, seed: 13 },
    Take { tolerance: 75, length: 108, shares: [0, -24, 37], period: 190, phase: 83, seed: 170 },
    Take { tolerance: 89, length: 143, shares: [-38, 24, 30], period: 133, phase: 11, seed: 51 },
  ]
  expect_unchanged_not_worse(faults, takes.map(made => (made, u8(0))))
}

test "a doubled bearing isn't steady where its slip and a fast motor compound" {
  fault = Fault { figure: 31.689, slip: 10, slipped: 38, loudness: 222 }
  seasons: Seasons = [
    (
      Take { tolerance: 226, length: 232, shares: [73, 75, 0], period: 39, phase: 37, seed: 34 },
      250,
    ),
    (
      Take { tolerance: 91, length: 246, shares: [82, 0, 0], period: 243, phase: 217, seed: 38 },
      255,
    ),
  ]
  expect_doubled_not_steady(
    [fault, Fault { figure: 12.829, slip: 10, slipped: 172, loudness: 176 }],
    seasons,
    1.0,
  )
}
