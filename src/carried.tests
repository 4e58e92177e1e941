// What a mechanic is told when the speed, or its tolerance, brings an old peak to a part's
// frequency.
import ./analysis { analyze }
import ./bearing { Bearing }
import ./series { Series }
import ./signal { Thousandths }
import ./spectrum { in_hertz }
import ./state { Gearbox }
import ./synthetic {
  all_of, between, brief_of, compared, is_about, mesh_and_motor, mesh_hertz, Motion, scaled, Season,
  signal_of, Take, verdicts, wave, Wave, yearly,
}
import ./tones { tones_of }
import ./train { Stage }
import ./verdict { Verdict }

const slow = Motion { offset: -0.001_5 }

// Its "3x inner race" is at 571.7 Hz.
const beside_mesh = Bearing { name: "in", shaft: 0, outer: 5.3, inner: 7.7, roller: 4.4 }

fn three_of_each(before: Season, after: Season, bearings: [Bearing] = []) -> Series {
  compared(List.filled(3, before) + List.filled(3, after), bearings)
}

// The wheel has six sidebands on each side.
fn broken_tooth(amplitude: F64) -> List<Wave> {
  List.filled_by(12, at => {
    side = if at < 6 { at - 6 } else { at - 5 }
    wave(mesh_hertz * (1.0 + F64(side) / 97.0), amplitude)
  })
}

test "a slow motor that brings a wheel's far sideband to the pinion's frequency isn't growth" {
  before = Season { ..mesh_and_motor, waves: broken_tooth(0.3) }
  after = Season { ..before, motion: Motion { offset: -0.000_5 } }
  expect not verdicts(three_of_each(before, after)).contains("worse")

  grown = three_of_each(before, Season { ..after, waves: broken_tooth(0.9) }).trend_of(:driven(1))
  expect grown.verdict == :worse and 2.9 < grown.evidence[0].growth < 3.1
}

test "a bearing's peak that a slow motor, a swing or a tolerance brings to a gear's isn't growth" {
  before = Season { ..mesh_and_motor, waves: [wave(576.9, 0.3)] }
  after = each(
    Season { ..before, motion: slow },
    Season { ..before, motion: Motion { swing: 0.001_5, period: 5.0 } },
    Season { ..before, tolerance: 0.5 },
  )
  bearings: List<Bearing> = if each(true, false) { [beside_mesh] } else { [] }
  expect not verdicts(three_of_each(before, after, bearings)).contains("worse")
}

test "the tail of an old peak's smear isn't growth, though the mesh's own tail makes no peak" {
  before = Season { ..mesh_and_motor, waves: [wave(576.5, 0.1)] }
  after = Season { ..before, motion: Motion { swing: 0.002, period: 40.0, phase: 0.3 } }
  expect not verdicts(compared([before, after])).contains("worse")
}

test "a peak that a slow motor brings to a gear's frequency is a rise if it has grown, or is new" {
  after = Season { ..mesh_and_motor, waves: [wave(576.9, 0.5)], motion: slow }
  brief = brief_of(three_of_each(Season { ..mesh_and_motor, waves: [wave(576.9, 0.1)] }, after, [
    beside_mesh,
  ]))
  expect brief.verdict == :worse and brief.look_at is some(text) and text.contains("bearing in")
  expect three_of_each(mesh_and_motor, after).trend_of(:driven(1)).verdict == :worse
}

test "with no mesh to show the speed, a new peak is unknown until it outgrows an old one nearby" {
  (mesh, level, verdict) =
    each((0.0, 0.3, Verdict.unknown), (0.0, 3.0, Verdict.worse), (1.0, 0.3, Verdict.worse))
  before = Season { mesh, motor: 0.2, waves: [wave(576.9, 1.0)] }
  series = three_of_each(before, Season { ..before, waves: before.waves + [wave(575.119, level)] })
  expect verdicts(series) == "{verdict.name} {all_of(4, :steady)}"

  trend = series.trend_of(:driven(1))
  expect trend.verdict == verdict
  if level == 3.0 { expect trend.evidence is [item] and is_about(item, 3.0, 1.0) }
}

// ## Drawn drives

type Wheel = Int where 40 <= it <= 110
type Sidebands = Int where 0 <= it <= 10

// What else vibrates, just beyond one of the train's frequencies or just beyond a bearing's slip.
type Source = turning | hum | beside_a_bearing

// Its motor turns at 5 Hz, and has 23 teeth. `near` picks the frequency that the source is beside.
data Drive { wheel: Wheel, sidebands: Sidebands, source: Source, near: u8, gap: i8, level: u8 }

fn expect_no_rise(drive: Drive, takes: [Take; 2]) {
  stages: List<Stage> = [Stage { driver: 23, driven: drive.wheel }]
  all_tones = tones_of(stages)
  audible = all_tones.map(it => in_hertz(it.frequency(300))).filter(it => 4.0 < it < 200.0)
  tolerance =
    F64(max(takes[0].speed(300).tolerance.units, takes[1].speed(300).tolerance.units)) / 1e5
  near = audible[Int(drive.near) % audible.size]
  hertz = near + F64(drive.gap) / 50.0 * (near * tolerance + 0.1)
  source = Wave { hertz, amplitude: scaled(0.1, 3.0, drive.level), phase: 1.0 }

  var waves: List<Wave> = [wave(5.0, 0.2)]
  for side in -drive.sidebands..=drive.sidebands {
    amplitude = if side == 0 { 1.0 } else { 0.3 }
    waves.push(Wave {
      hertz: 115.0 * (1.0 + F64(side) / F64(drive.wheel)),
      amplitude,
      phase: F64(side),
    })
  }

  figure = Thousandths.units((200.0 * near * 0.98).to_int_clamped())
  bearing = Bearing { name: "in", shaft: 0, outer: figure, inner: figure, roller: figure }
  bearings: List<Bearing> = if drive.source is :beside_a_bearing { [bearing] } else { [] }
  bearing_tones = Gearbox { stages, bearings }.bearing_tones()
  analyses = List.filled_by(2, at => {
    made = takes[at]
    var signal = made.signal(waves, 512, made.motion())
    motion = if drive.source is :hum { Motion {} } else { made.motion() }
    for index, sample in signal_of(
      [source],
      512,
      signal.samples.size,
      0.0,
      motion: motion,
    ).samples {
      signal.samples[index] += sample
    }

    analyze(all_tones, made.speed(300), signal, bearing_tones)
  })

  // Two vibrations that a recording can't resolve add up or cancel in it.
  resolution = in_hertz(max(analyses[0].resolution, analyses[1].resolution))
  reach = resolution + if drive.source is :hum { hertz * tolerance } else { 0.0 }
  if waves.any(it => (it.hertz - hertz).abs() <= reach) { return }
  if drive.sidebands > 0 and 115.0 / F64(drive.wheel) <= resolution { return }
  expect not verdicts(yearly(all_tones, analyses)).contains("worse")
}

test "whatever else vibrates, a speed within the tolerance makes no rise of an unchanged peak" (
  drive: Drive,
  takes: [Take; 2],
) {
  expect_no_rise(drive, takes)
}

test "a side peak that a hidden swing throws from the end of a row of sidebands isn't growth" {
  expect_no_rise(Drive { wheel: 101, sidebands: 4, source: :hum, near: 83, gap: 0, level: 217 }, [
    Take { tolerance: 0, length: 39, shares: [62, 0, 0], period: 0, phase: 0, seed: 0 },
    Take { tolerance: 0, length: 169, shares: [0, -15, 44], period: 26, phase: 0, seed: 0 },
  ])
}

// The drawn test would pass if nothing ever rose beside another peak. This neighbor never fits the
// gear, but the tolerances alone would let it have become the gear's peak.
test "a peak that's new or has grown is a rise, though an unchanged one is right beside it" (
  gap: u8,
  level: u8,
  offsets: [i8; 2],
  is_new: Bool,
) {
  (own, neighbor) = (mesh_hertz * 98.0 / 97.0, scaled(0.1, 3.0, level))
  seasons = List.filled_by(2, at => {
    amplitude = if at == 1 { 0.3 } else if is_new { 0.0 } else { 0.1 }
    waves: List<Wave> = [wave(own, amplitude), wave(own + between(1.6, 2.5, gap), neighbor)]
    Season { ..mesh_and_motor, waves, motion: Motion { offset: F64(offsets[at]) / 256_000.0 } }
  })

  expect compared(seasons).trend_of(:driven(1)).evidence is [item]
    and if is_new { item.growth > 50.0 } else { 2.9 < item.growth < 3.1 }
}
