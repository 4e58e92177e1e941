// What a mechanic is told when a sensor drifts, or stops picking up the gearbox.
import ./analysis { analyze, Speed }
import ./messages
import ./signal { Thousandths }
import ./spectrum { nanohertz_per_hertz }
import ./suspects
import ./synthetic {
  all_of, bearing_in, between, compared, mesh_and_motor, mesh_seasons, mill_tones, Motion,
  one_stage, scaled, Season, signal_of, Take, three_stage_teeth, three_stages, train_of, verdicts,
  wave, Wave, yearly,
}
import ./tones { Tone }
import ./verdict { Verdict }

// Returns the suspects and the unheard parts, as a check sends them.
fn findings_in(all_tones: [Tone], heard: Analysis) -> (List<Text>, List<Text>) {
  var named = List<Text>(), unheard = List<Text>()
  for message in messages.findings(all_tones, heard) {
    if message is :suspect(found) { named.push(found.part) }
    if message is :unheard(found) { unheard.push(found.part) }
  }

  (named, unheard)
}

// ## Drift

// The drift is at the frequency of the last shaft.
const drifting = Season { mesh: 0.5, waves: [wave(0.27, 2.0)] }

test "a shaft that's too slow for a recording is its last suspect, and is unheard too" {
  heard = drifting.analyzed(teeth: three_stage_teeth)
  (named, unheard) = findings_in(three_stages(), heard)
  expect named == ["stage 1 mesh", "shaft 3"] and unheard == ["shaft 3"]
}

test "a loud slow shaft is the first suspect in a recording that's long enough for it" {
  heard = Season { ..drifting, seconds: 60.0 }.analyzed(teeth: three_stage_teeth)
  (named, unheard) = findings_in(three_stages(), heard)
  expect named == ["shaft 3", "stage 1 mesh"] and unheard.is_empty()
}

test "a part is too slow if the tolerance lets the motor slow it out of hearing" {
  signal = signal_of([wave(5.0, 1.0)], count: 4_096 * 3)
  (units, is_unheard) = each((50_000, false), (70_000, true))
  heard = analyze(one_stage(), Speed { rpm: 300, tolerance: Thousandths.units(units) }, signal)
  (named, unheard) = findings_in(one_stage(), heard)
  expect named.has("shaft 0") and unheard.has("shaft 0") == is_unheard
}

test "a part with a peak that may be too high keeps its place, and isn't unheard" {
  signal = signal_of([wave(575.0, 1.0), wave(25.0, 0.2)], rate: 1_151, count: 4_096)
  heard = analyze(mill_tones(), Speed { rpm: 1_500, tolerance: 0 }, signal)
  (named, unheard) = findings_in(mill_tones(), heard)
  expect named == ["stage 1 mesh", "shaft 0"] and not unheard.has("stage 1 mesh")
}

type Pinion = Int where 5 <= it <= 30
type Wheel = Int where 25 <= it <= 110
type Reductions = List<(Pinion, Wheel)> where 1 <= it.size <= 4

// Each has a frequency from 0.03 to 3 Hz, and an amplitude.
type Drifts = List<(u8, u8)> where 1 <= it.size <= 4

// The motor turns at 5 Hz, and it and the first mesh vibrate.
test "whatever drifts, a part that's too slow is unheard, and follows all that aren't" (
  stages: Reductions,
  drifts: Drifts,
  made: Take,
) {
  all_tones = train_of(stages.map(((driver, driven)) => (Int(driver), Int(driven))))
  waves = drifts.map(((hertz, level)) => wave(scaled(0.03, 3.0, hertz), scaled(9.0, 0.1, level)))
    + [wave(5.0, 0.2), wave(5.0 * F64(stages[0].0), 0.5)]
  signal = made.signal(waves, 512, made.motion())
  twelve_cycles = (12 * 512 * nanohertz_per_hertz).ceil_div(signal.samples.size)
  too_slow = all_tones
    .filter(tone => tone.is_main and tone.frequency(300) < twelve_cycles)
    .map(tone => "{tone.part}")

  heard = analyze(all_tones, made.speed(300), signal)
  (named, unheard) = findings_in(all_tones, heard)
  expect Set.of(unheard) == Set.of(too_slow)

  found = suspects.find(all_tones, heard).sorted_by(it => -it.amplitude).map(it => it.part)
  expect named == found.filter(it => not too_slow.has(it)) + found.filter(it => too_slow.has(it))
}

// ## A loose sensor

test "a recording of noise alone clears no part of a gearbox that was loud" {
  levels = [1.0, 1.0, 1.0, 1.0, 1.0, 0.0]
  expect verdicts(compared(mesh_seasons(levels))) == all_of(5, :unknown)
  expect verdicts(compared(mesh_seasons(levels[..5]))) == all_of(5, :steady)
}

test "a sensor that was loose from the start clears no part" {
  expect verdicts(compared(mesh_seasons(List.filled(6, 0.0)))) == all_of(5, :unknown)
}

test "a dead recording doesn't take back a warning" {
  series = compared(mesh_seasons([1.0, 1.0, 1.0, 3.0, 3.0, 0.0]))
  expect series.trend_of(:mesh(1)).verdict == :possibly_worse
  expect verdicts(series) == "possibly_worse unknown unknown unknown unknown"
}

test "a part that falls silent while another still vibrates is steady, unless it's a mesh" {
  (last, verdict) =
    each((Season { mesh: 1.0 }, Verdict.steady), (Season { motor: 0.2 }, Verdict.unknown))
  expect verdicts(compared(List.filled(3, mesh_and_motor) + List.filled(3, last)))
    == all_of(5, verdict)
}

// In four seconds, the mill's last shaft is too slow to hear, and the drift is at its frequency.
table Pickup | hertz: F64 | amplitude: F64 | is_working: Bool {
  motor      | 25.0       | 1.0            | true
  mesh       | 112.629    | 1.0            | true
  noise      | 25.0       | 0.0            | false
  drift      | 1.357      | 2.0            | false
  hum        | 300.0      | 1.0            | false
}

// Whether a recent level is under a quarter of the notes' baseline.
fn loses_its_mesh(levels: [F64]) -> Bool {
  count = levels.size - min(3, levels.size / 2)
  (earlier, half) = (levels[..count], (count + 1) / 2)
  of_halves = min(earlier[..half].sorted()[half / 2], earlier.last_items(half).sorted()[half / 2])
  baseline = min(of_halves, earlier.sorted()[count / 2])
  levels[count..].any(level => level < baseline / 4.0)
}

type Pickups = List<Pickup> where 2 <= it.size <= 9

test "a sensor that has stopped clears no part, and otherwise a silent part is steady" (
  seasons: Pickups,
) {
  series = yearly(
    mill_tones(),
    List.filled_by(seasons.size, at => {
      waves = [wave(seasons[at].hertz, seasons[at].amplitude)]
      signal = signal_of(waves, 2_048, 8_192, seed: u64(at))
      analyze(mill_tones(), Speed { rpm: 1_500, tolerance: 0.2 }, signal)
    }),
  )

  is_working = seasons.last_items(min(3, seasons.size / 2)).all(it => it.is_working)
    and not loses_its_mesh(seasons.map(it => if it is :mesh { 1.0 } else { 0.0 }))
  expect verdicts(series).contains("steady") == is_working
}

// ## A lost mesh

test "a lost mesh doesn't take back a warning, and clears no bearing" {
  seasons = List.filled(5, mesh_and_motor) + [Season { mesh: 0.2, motor: 0.6 }]
  expect verdicts(compared(seasons, [bearing_in])) == "possibly_worse {all_of(5, :unknown)}"
}

test "a mesh isn't lost in a recording that's too slow or too noisy to show it" {
  last = each(
    Season { mesh: 0.01, motor: 0.2, rate: 1_024 },
    Season { mesh: 0.0, motor: 0.2, seconds: 1.0 },
  )
  expect compared([Season { mesh: 0.01, motor: 0.2 }, last]).trend_of(:shaft(0)).verdict == :steady
}

test "a speed that's typed a little wrong doesn't clear a mesh that has grown" {
  earlier = List.filled(5, mesh_and_motor)
  mistyped = Season { mesh: 5.0, motor: 0.2, rpm: 1_480, motion: Motion { offset: 5.0 / 1_480.0 } }
  expect verdicts(compared(earlier + [mistyped])) == all_of(5, :unknown)

  series = compared(earlier + [Season { mesh: 5.0, motor: 0.2 }])
  expect verdicts(series) == "possibly_worse steady steady steady steady"
  expect series.trend_of(:mesh(1)).evidence is [item] and 4.9 < item.growth < 5.1
}

test "a hum that fits a shaft doesn't stand in for a running gearbox" {
  running = Season { ..mesh_and_motor, rpm: 1_497, hums: [wave(50.0, 1.0)] }
  seasons = List.filled(5, running) + [Season { ..running, mesh: 0.0, motor: 0.0 }]
  expect verdicts(compared(seasons)) == all_of(5, :unknown)
}

test "a mesh that has fallen to a fifth clears nothing until the seasons before are left out" {
  repaired = mesh_seasons([5.0, 5.0, 5.0, 1.0, 1.0, 1.0], motor: 0.2)
  expect verdicts(compared(repaired)) == all_of(5, :unknown)
  expect verdicts(compared(repaired[3..])) == all_of(5, :steady)
  expect verdicts(compared(mesh_seasons([1.0, 1.0, 1.0, 1.0, 1.0, 0.5], motor: 0.2)))
    == all_of(5, :steady)
}

test "a second mesh that has fallen to a fifth clears no part, though the first has held" {
  (last, verdict) = each((0.2, Verdict.unknown), (0.5, Verdict.steady))
  seasons = [1.0, 1.0, 1.0, 1.0, 1.0, last].map(level => {
    Season { ..mesh_and_motor, waves: [wave(111.503, level)] }
  })

  expect verdicts(compared(seasons, teeth: [(23, 97), (19, 83)])) == all_of(9, verdict)
}

// No two levels are near a quarter of each other. A mesh that's astray is loud, but isn't where the
// given speed puts it.
table Meshing | amplitude: F64 | hertz_off: F64 {
  loud        | 1.0            | 0.0
  halved      | 0.5            | 0.0
  low         | 0.3            | 0.0
  faint       | 0.1            | 0.0
  silent      | 0.0            | 0.0
  astray      | 3.0            | 3.0
}

// Each has a drift, of up to the tolerance.
type Meshings = List<(Meshing, i8)> where 2 <= it.size <= 9

// The motor turns at 5 Hz. It and the other mesh never change.
test "a sound shaft is steady unless a recent recording has lost one of the meshes" (
  seasons: Meshings,
  is_second: Bool,
) {
  (hertz, other) = if is_second { (22.526, 115.0) } else { (115.0, 22.526) }
  analyses = List.filled_by(seasons.size, at => {
    (mesh, drift) = seasons[at]
    waves = [wave(hertz + mesh.hertz_off, mesh.amplitude), wave(other, 1.0), wave(5.0, 0.2)]
    signal = signal_of(waves, 256, 8_192, 0.02, u64(at), Motion { drift: F64(drift) / 64_000.0 })
    analyze(mill_tones(), Speed { rpm: 300, tolerance: 0.2 }, signal)
  })

  levels = seasons.map(((mesh, _)) => if mesh is :astray { 0.0 } else { mesh.amplitude })
  verdict = yearly(mill_tones(), analyses).trend_of(:shaft(0)).verdict
  expect verdict == if loses_its_mesh(levels) { :unknown } else { :steady }
}

// ## A sensor that drops out

test "a sensor that's only live for part of a recording clears no part" {
  last = each(
    Season { mesh: 3.0, motor: 0.2, gap: (4, 30) },
    Season { mesh: 3.0, motor: 0.2, gap: (4, 30), is_padded: true },
    Season { mesh: 3.0, motor: 0.2, gap: (10, 30) },
  )
  expect verdicts(compared(List.filled(5, mesh_and_motor) + [last])) == all_of(5, :unknown)
}

test "a sensor that drops out for four seconds clears no part, until that recording is left out" {
  seasons = List.filled(5, mesh_and_motor) + [Season { mesh: 2.0, motor: 0.2, gap: (13, 17) }]
  expect not verdicts(compared(seasons)).contains("steady")
  expect verdicts(compared(seasons[..5])) == all_of(5, :steady)
}

// In the gap, the sensor passes on `gain` of the vibration. It lasts from a tenth to nine tenths of
// the recording.
data Dropout { start: u8, length: u8, gain: u8, offset: i16 }

test "wherever a sensor is lost for a tenth of a recent recording, no part is steady" (
  dropout: Dropout,
  takes: [Take; 2],
  growth: u8,
) {
  all_tones = one_stage()
  [whole, faulty] = [1.0, between(1.0, 3.0, growth)].map(level => {
    [wave(115.0, level), wave(5.0, 0.2)]
  }) else panic("there are two")

  var signal = takes[1].signal(faulty, 512, takes[1].motion())
  size = F64(signal.samples.size)
  length = between(0.1 * size, 0.9 * size, dropout.length).to_int_clamped()
  start = between(0.0, size - F64(length), dropout.start).to_int_clamped()
  for at in start..start + length { signal.samples[at] *= between(0.0, 0.15, dropout.gain) }
  for edit sample in signal.samples { sample += F64(dropout.offset) }

  before = analyze(all_tones, takes[0].speed(300), takes[0].signal(whole, 512, takes[0].motion()))
  after = analyze(all_tones, takes[1].speed(300), signal)
  expect not verdicts(yearly(all_tones, [before, after])).contains("steady")
}

type Count = Int where 128 <= it <= 400

// Each has an equal share of the recording, and a loudness from 1 to 10.
type Stretches = List<u8> where 1 <= it.size <= 14

test "a sensor drops out exactly if one tenth's deviation is under a fifth of another's" (
  count: Count,
  stretches: Stretches,
  seed: u8,
) {
  (unit, offset) = each((1.0, 0.0), (1.0, 1e9), (1e-40, 0.0), (1e36, -1e37))
  var signal = signal_of([wave(900.0, 1.0)], count: count, noise: 0.1, seed: u64(seed))
  for at in 0..count {
    loudness = scaled(1.0, 10.0, stretches[at * stretches.size / count])
    signal.samples[at] = offset + unit * loudness * signal.samples[at]
  }

  deviations = List
    .filled_by(count - count / 10 + 1, start => {
      tenth = signal.samples[start..start + count / 10]
      mean = tenth.sum() / F64(tenth.size)
      (tenth.sum(it => (it - mean).powi(2)) / F64(tenth.size)).sqrt()
    })
    .sorted()

  expect signal.drops_out() == (deviations[0] < deviations[deviations.size - 1] / 5.0)
}
