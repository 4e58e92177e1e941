// What a check tells a mechanic of a gearbox's bearings.
import ./analysis { Analysis, analyze }
import ./bearing { Bearing }
import ./suspects { Suspect, unheard_parts }
import ./synthetic {
  bearing_in, bearing_near, bearing_out, Fault, Motion, on_one_stage, one_stage, Season, Take, wave,
}
import ./spectrum

const mesh: Text = "stage 1 mesh"

fn suspects_in(heard: Analysis) -> List<Suspect> { suspects.find(one_stage(), heard) }

// Returns each suspect's name, with a question mark if it's ambiguous.
fn marked_names(heard: Analysis) -> List<Text> {
  suspects_in(heard).map(it => if it.ambiguous { "{it.part}?" } else { it.part })
}

// Returns the cause of each of a part's peaks, where it is, and who shares it.
fn peaks_of(heard: Analysis, part: Str) -> List<Text> {
  found = suspects_in(heard).first_where(it => it.part == part) else panic("it isn't named")
  found.evidence
    .map(it => ["{it.cause} at {it.peak_hz.to_fixed(2)}"] + it.also)
    .map(it => it.join(", "))
}

fn unexplained(heard: Analysis) -> List<Text> {
  heard.unexplained.map(it => spectrum.in_hertz(it.frequency).to_fixed(2))
}

const mesh_and_outer_race = Season { mesh: 1.0, waves: [wave(87.6, 0.5), wave(175.2, 0.25)] }

// ## Free peaks

test "a bearing is named by the peaks that fit it within its slip" {
  heard = mesh_and_outer_race.analyzed([bearing_in, bearing_out])
  expect marked_names(heard) == [mesh, "bearing in"] and heard.unexplained_count == 0
  expect peaks_of(heard, "bearing in") == ["1x outer race at 87.60", "2x outer race at 175.20"]

  evidence = suspects_in(heard)[1].evidence
  expect evidence.map(it => "{it.expected_hz.to_fixed(3)} {it.amplitude.to_fixed(2)}")
    == ["88.729 0.50", "177.458 0.25"]
}

test "peaks beyond a bearing's slip stay unexplained" {
  heard = mesh_and_outer_race.analyzed([Bearing { ..bearing_in, slip_percent: 0.5 }, bearing_out])
  expect marked_names(heard) == [mesh] and unexplained(heard) == ["87.60", "175.20"]
}

test "a bearing fits as far as its slip, the tolerance and half the resolution come to" {
  (hertz, fits) = each((86.65, false), (86.7, true), (90.76, true), (90.81, false))
  heard = Season { mesh: 1.0, waves: [wave(hertz, 0.5)] }.analyzed([bearing_in])
  expect marked_names(heard).has("bearing in") == fits and heard.unexplained.is_empty() == fits
}

test "a bearing's evidence is its strongest free peak, and a fainter one isn't unexplained" {
  heard = Season { mesh: 1.0, waves: [wave(87.6, 0.2), wave(90.0, 0.4)] }.analyzed([bearing_in])
  expect peaks_of(heard, "bearing in") == ["1x outer race at 90.00"]
    and heard.unexplained_count == 0
}

test "a bearing is named by a peak that's too faint to be among the 20 listed" {
  hums = List.filled_by(22, at => wave(700.0 + 10.0 * F64(at), 0.5))
  heard = Season { mesh: 1.0, waves: hums + [wave(87.6, 0.1)] }.analyzed([bearing_in])
  expect marked_names(heard) == [mesh, "bearing in"]
  expect heard.unexplained.size == 20 and heard.unexplained_count == 22
}

test "two bearings that fit one peak are both named" {
  heard = mesh_and_outer_race.analyzed([bearing_in, Bearing { ..bearing_in, name: "in-2" }])
  expect marked_names(heard) == [mesh, "bearing in?", "bearing in-2?"]
  expect peaks_of(heard, "bearing in")[0] == "1x outer race at 87.60, bearing in-2"
  expect peaks_of(heard, "bearing in-2")[0] == "1x outer race at 87.60, bearing in"
}

test "a bearing is listed for a peak that it fits, though it has a stronger one of its own" {
  lower = Bearing { ..bearing_in, name: "lower", outer: 3.5 }
  heard =
    Season { mesh: 1.0, waves: [wave(87.6, 0.2), wave(90.0, 0.4)] }.analyzed([bearing_in, lower])
  expect marked_names(heard) == [mesh, "bearing in", "bearing lower?"]
  expect peaks_of(heard, "bearing lower") == ["1x outer race at 87.60, bearing in"]
}

test "a bearing that a short recording can't tell from another's peak is named too" {
  exact = Bearing { ..bearing_in, name: "exact", outer: 3.45, slip_percent: 0 }  // At 85.39 Hz.
  long = Season { mesh: 1.0, waves: [wave(87.6, 0.5)] }
  expect marked_names(Season { ..long, seconds: 2.0 }.analyzed([exact, bearing_in]))
    == [mesh, "bearing exact?", "bearing in?"]
  expect marked_names(long.analyzed([exact, bearing_in])) == [mesh, "bearing in"]
}

// ## The peaks of shafts, gears and meshes

test "a shaft's peak that fits a bearing names both" {
  heard = Season { mesh: 1.0, waves: [wave(74.25, 1.0)] }.analyzed([bearing_near])
  expect marked_names(heard).sorted() == ["bearing near?", "shaft 0?", mesh]
  expect peaks_of(heard, "shaft 0") == ["3x rotation at 74.25, bearing near"]
  expect peaks_of(heard, "bearing near") == ["1x outer race at 74.25, shaft 0"]
}

test "a bearing with a free peak beside a shaft's has evidence for both" {
  heard = Season { mesh: 1.0, waves: [wave(74.25, 1.0), wave(75.8, 0.2)] }.analyzed([bearing_near])
  expect marked_names(heard).sorted() == ["bearing near", "shaft 0?", mesh]
  expect peaks_of(heard, "bearing near")
    == ["1x outer race at 74.25, shaft 0", "1x outer race at 75.80"]
}

test "a bearing shares the fainter of two peaks that fit a mesh, and not the louder" {
  exact = Bearing { ..bearing_in, outer: 23.094, slip_percent: 0.01 }  // At 571.58 Hz.
  heard = Season { mesh: 1.0, waves: [wave(570.35, 0.3)] }.analyzed([exact])
  expect marked_names(heard) == [mesh, "bearing in?"]
  expect peaks_of(heard, "bearing in") == ["1x outer race at 570.35, stage 1 mesh"]
}

test "a shaft within the resolution of a bearing's free peak is named with it" {
  short = Season { mesh: 1.0, waves: [wave(76.4, 0.5)], seconds: 2.0 }
  heard = short.analyzed([bearing_near])
  expect marked_names(heard) == [mesh, "shaft 0?", "bearing near?"]
  expect peaks_of(heard, "shaft 0") == ["3x rotation at 76.40, bearing near"]
  expect peaks_of(heard, "bearing near") == ["1x outer race at 76.40, shaft 0"]
  expect marked_names(short.analyzed()) == [mesh]
}

test "a shaft that's named with a bearing's free peak keeps the amplitude of its own" {
  short = Season { mesh: 1.0, motor: 0.2, waves: [wave(76.4, 0.5)], seconds: 2.0 }
  heard = short.analyzed([bearing_near])
  expect marked_names(heard) == [mesh, "bearing near?", "shaft 0"]
  expect peaks_of(heard, "shaft 0")[1] == "3x rotation at 76.40, bearing near"
  expect suspects_in(heard)[2].amplitude.to_fixed(1) == "0.2"
}

test "a bearing's peak in a gear's row of sidebands may be that gear's" {
  row = Bearing { name: "row", shaft: 0, outer: 6.1, inner: 7.9, roller: 4.3, slip_percent: 0.5 }
  waves = [-3.0, -2.0, -1.0, 1.0, 2.0, 3.0].map(it => wave(569.25 + it * 569.25 / 97.0, 0.3))
  heard = Season { mesh: 1.0, waves }.analyzed([row])
  expect marked_names(heard).sorted() == ["bearing row?", "stage 1 driven gear", mesh]
  expect peaks_of(heard, "bearing row") == ["3x inner race at 586.86, stage 1 driven gear"]
  expect unexplained(heard) == ["551.64"]

  // The row now ends before that peak.
  expect marked_names(Season { mesh: 1.0, waves: waves[..4] + waves[5..] }.analyzed([row]))
    .has("bearing row")
}

// ## Too slow or too fast

test "a bearing that's too slow for a recording is unheard" {
  heard = Season { ..mesh_and_outer_race, seconds: 0.25 }.analyzed([bearing_in, bearing_out])
  unheard = unheard_parts(one_stage(), heard)
  expect unheard.has(:bearing("out")) and not unheard.has(:bearing("in"))
}

test "a bearing that's too slow is unheard even if it's a suspect, and comes last" {
  slow = Bearing { ..bearing_out, roller: 0.05 }
  heard = Season { mesh: 1.0, waves: [wave(0.29, 3.0)] }.analyzed([slow])
  expect marked_names(heard) == [mesh, "bearing out"]
    and unheard_parts(one_stage(), heard) == [:bearing("out")]
}

test "a bearing that may have slipped out of hearing is unheard, unless it has a peak there" {
  fast = Bearing { ..bearing_in, inner: 41 }  // At 1,014.75 Hz.
  (silent, vibrating) = (Season { mesh: 1.0 }, Season { mesh: 1.0, waves: [wave(1_010.0, 0.5)] })
  expect unheard_parts(one_stage(), silent.analyzed([fast])) == [:bearing("in")]
  expect unheard_parts(one_stage(), vibrating.analyzed([fast])).is_empty()
  expect unheard_parts(one_stage(), silent.analyzed([Bearing { ..fast, slip_percent: 0.5 }]))
    .is_empty()
}

// ## A moving speed

test "a bearing keeps its amplitude when the speed drifts or swings" {
  motion = each(Motion { drift: 0.002 }, Motion { swing: 0.002, period: each(1.0, 1.8, 4.0, 20.0) })
  heard = Season { mesh: 1.0, waves: [wave(262.8, 0.5)], motion }.analyzed([bearing_in])
  expect marked_names(heard) == [mesh, "bearing in"]
  expect 0.48 < suspects_in(heard)[1].amplitude < 0.52
}

test "a bearing that a swing has mixed into its mesh is named with it" {
  beside = Bearing { ..bearing_in, outer: 23.12, slip_percent: 0 }  // At 572.22 Hz.
  waves = [wave(571.3, 0.1)]
  expect marked_names(Season { mesh: 1.0, waves }.analyzed([beside])) == [mesh, "bearing in"]

  motion = Motion { swing: 0.001, period: 3.0 }
  heard = Season { mesh: 1.0, waves, motion }.analyzed([beside])
  expect marked_names(heard) == ["{mesh}?", "bearing in?"]
}

test "what a swing throws from a bearing doesn't name a shaft alone" {
  exact = Bearing { ..bearing_near, outer: 3.04, slip_percent: 0 }  // At 75.24 Hz.
  motion = Motion { swing: 0.001_9, period: 1.0 }
  heard = Season { mesh: 1.0, waves: [wave(75.24, 1.0)], motion }.analyzed([exact])
  expect marked_names(heard) == [mesh, "bearing near", "shaft 0?"]
}

fn expect_named(fault: Fault, other: Fault, made: Take, has_mesh: Bool) {
  signal =
    made.signal([fault.wave(), wave(115.0, if has_mesh { 1.0 } else { 0.0 })], 512, made.motion())
  heard = analyze(one_stage(), made.speed(300), signal, on_one_stage([
    fault.bearing("bad"),
    other.bearing("sound"),
  ]))
  found = suspects_in(heard)
  bad = found.first_where(it => it.part == "bearing bad") else panic("it isn't named")
  for it in found {
    expect it.evidence.all(item => item.also.all(name => found.any(named => named.part == name)))
    if it.part != bad.part and it.part != mesh { expect it.ambiguous }
  }

  if bad.evidence.all(item => item.also.is_empty()) {
    expect 0.8 < bad.amplitude / fault.wave().amplitude < 1.2
  }

  plain = suspects_in(analyze(one_stage(), made.speed(300), signal))
  expect plain.all(
    before => found.any(it => it.part == before.part and it.amplitude == before.amplitude)
  )
}

test "whatever the slip and the speed do, a bearing is named, and no part is blamed alone for it" (
  fault: Fault,
  other: Fault,
  made: Take,
  has_mesh: Bool,
) {
  expect_named(fault, other, made, has_mesh)
}

test "a bearing's side peak doesn't name a gear alone, though nothing else shows the swing" {
  made = Take { tolerance: 74, length: 106, shares: [0, 0, -9], period: 0, phase: 0, seed: 0 }
  fault = Fault { figure: 21.154, slip: 0, slipped: 0, loudness: 0 }
  expect_named(fault, Fault { ..fault, figure: 1.5 }, made, has_mesh: false)
}

test "a bearing keeps its amplitude when a deep swing leaves it just two peaks" {
  (fault, made, has_mesh) = each(
    (
      Fault { figure: 29.644, slip: 0.5, slipped: 115, loudness: 237 },
      Take { tolerance: 86, length: 85, shares: [0, 0, 79], period: 89, phase: 16, seed: 172 },
      true,
    ),
    (
      Fault { figure: 35.846, slip: 10, slipped: 118, loudness: 13 },
      Take { tolerance: 86, length: 18, shares: [0, 0, -112], period: 58, phase: 224, seed: 224 },
      false,
    ),
  )
  expect_named(fault, Fault { ..fault, figure: 1.5 }, made, has_mesh)
}

test "what a swing throws from a bearing's shared peak doesn't name a gear alone" {
  fault = Fault { figure: 23.307, slip: 0, slipped: 60, loudness: 166 }
  made = Take { tolerance: 81, length: 144, shares: [0, 18, 86], period: 3, phase: 217, seed: 0 }
  expect_named(fault, Fault { ..fault, figure: 1.5 }, made, has_mesh: false)
}

test "what a swing throws from a bearing's peak that has run into the mesh's names no gear alone" {
  fault = Fault { figure: 23.173, slip: 2, slipped: 0, loudness: 10 }
  made = Take {
    tolerance: 50,
    length: 229,
    shares: [24, -11, 107],
    period: 2,
    phase: 134,
    seed: 34,
  }

  expect_named(fault, Fault { ..fault, figure: 1.5 }, made, has_mesh: true)
}

test "a bearing is named where its highest slip and a fast motor compound" {
  fault = Fault { figure: 31.689, slip: 10, slipped: 255, loudness: 99 }
  made = Take { tolerance: 125, length: 201, shares: [75, 0, 0], period: 37, phase: 34, seed: 250 }
  expect_named(fault, Fault { ..fault, figure: 1.5 }, made, has_mesh: true)
}

test "a bearing's side peaks on two of a gear's tones don't show an even speed" {
  fault = Fault { figure: 23.101, slip: 2, slipped: 0, loudness: 154 }
  made = Take {
    tolerance: 29,
    length: 97,
    shares: [84, -122, 121],
    period: 6,
    phase: 160,
    seed: 215,
  }

  expect_named(fault, Fault { ..fault, figure: 1.5 }, made, has_mesh: false)
}
