// What a mechanic is told when the motor's speed moves within its tolerance.
import math
import ./analysis { Analysis, analyze, Speed }
import ./series { Series }
import ./signal { SampleRate, Signal }
import ./spectrum { in_hertz }
import ./suspects
import ./synthetic {
  mesh_hertz, Motion, motor_hertz, names, one_stage, scaled, Season, signal_of, Take, three_stages,
  wave, Wave, yearly,
}
import ./tones { parts_of, Tone, tones_of }
import ./train { Stage, Stages }
import ./verdict { Verdict }

const given_speed = Speed { rpm: 1_485, tolerance: 0.2 }
const slow_mesh_hertz = mesh_hertz * 19.0 / 97.0 * 21.0 / 83.0

// The last two stay between 1,483 and 1,487 rpm.
const even = Motion {}
const drifts = Motion { drift: 2.0 / 1_485.0 }
const swings = Motion { swing: 2.0 / 1_485.0 }

fn recorded(seconds: Int, waves: [Wave], motion: Motion, seed: u64 = 1) -> Analysis {
  Season { waves: copy waves, noise: 0.1, motion, seconds: F64(seconds) }.analyzed(seed: seed)
}

fn mesh(amplitude: F64) -> List<Wave> { [wave(mesh_hertz, amplitude)] }

fn is_within_a_fifth(found: F64, real: F64) -> Bool { 0.8 * real <= found <= 1.2 * real }

fn is_alarm(verdict: Verdict) -> Bool { verdict is :worse | :possibly_worse }

fn alarms(series: Series) -> List<Text> {
  parts_of(series.tones)
    .map(part => series.trend_of(part))
    .filter(trend => is_alarm(trend.verdict))
    .map(trend => trend.part)
}

test "a mesh that drifts or swings is the only suspect, at its true amplitude" {
  (seconds, motion) = each((300, drifts), (30, swings))
  heard = recorded(seconds, mesh(1.0), motion)
  found = suspects.find(one_stage(), heard)
  expect names(found) == ["stage 1 mesh"]
  expect is_within_a_fifth(found[0].amplitude, 1.0)
}

test "a mesh that has grown is worse, though the speed now moves" {
  (seconds, amplitude, motion) = each((30, 2.0, drifts), (30, 2.0, swings), (300, 4.0, drifts))
  before = recorded(seconds, mesh(1.0), even)
  series = yearly(one_stage(), [before, recorded(seconds, mesh(amplitude), motion, seed: 2)])
  expect series.trend_of(:mesh(1)).verdict == :worse
  expect alarms(series) == ["stage 1 mesh"]
}

test "a mesh that hasn't changed is steady, though the speed moved before" {
  (seconds, was, now) = each((30, drifts, even), (30, swings, even), (150, drifts, drifts))
  before = recorded(seconds, mesh(1.0), was)
  series = yearly(one_stage(), [before, recorded(30, mesh(1.0), now, seed: 2)])
  expect series.trend_of(:mesh(1)).verdict == :steady
  expect alarms(series).is_empty()
}

test "a gear's drifting sidebands are told from its mesh, at their true amplitude" {
  gap = mesh_hertz / 97.0
  waves = mesh(1.0) + [wave(mesh_hertz - gap, 0.3), wave(mesh_hertz + gap, 0.3)]
  found = suspects.find(one_stage(), recorded(30, waves, drifts))
  expect names(found) == ["stage 1 mesh", "stage 1 driven gear"]
  expect is_within_a_fifth(found[1].amplitude, 0.3)
  expect found.all(it => not it.ambiguous)
}

test "a mesh is named when the motor runs at either end of its tolerance" {
  motion = Motion { offset: each(-0.019_99, 0.019_99) }
  heard = Season { mesh: 1.0, noise: 0.1, tolerance: 2, motion }.analyzed()
  expect names(suspects.find(one_stage(), heard)).has("stage 1 mesh")
}

test "five minutes of noise name nobody" {
  expect suspects.find(one_stage(), recorded(300, [], even)).is_empty()
}

test "a faint mesh that a drift had hidden isn't worse when an even speed shows it" {
  (before, after) = (recorded(300, mesh(0.008), drifts), recorded(300, mesh(0.008), even, seed: 2))
  expect names(suspects.find(one_stage(), after)) == ["stage 1 mesh"]
  expect alarms(yearly(one_stage(), [before, after])).is_empty()
}

test "a faint mesh that has doubled isn't steady, though a drift hides it" {
  before = recorded(each(30, 300), mesh(0.005), each(even, drifts), seed: 3)
  after = recorded(each(30, 300), mesh(0.01), Motion { drift: 0.002 }, seed: 2)
  expect yearly(one_stage(), [before, after]).trend_of(:mesh(1)).verdict != :steady
}

test "a mesh whose harmonic has doubled isn't steady, though a swing leaves that in doubt" {
  wide = Speed { rpm: 1_485, tolerance: 0.4 }
  [before, after] = [(even, 1.0), (Motion { swing: 0.004 }, 2.0)].map(((motion, amplitude)) => {
    waves = mesh(1.0) + [wave(2.0 * mesh_hertz, amplitude)]
    analyze(one_stage(), wide, signal_of(waves, 4_096, 65_536, 0.1, motion: motion))
  }) else panic("there are two")

  expect yearly(one_stage(), [before, after]).trend_of(:mesh(1)).verdict == :unknown
}

test "a swing's side peaks aren't taken for growth in a slow gear" {
  (all_tones, waves) = (three_stages(), [wave(slow_mesh_hertz, 1.0)])
  (seconds, period) = (each(60, 300), each(7.0, 3.7))
  analyses = [even, Motion { ..swings, period }].map(motion => {
    analyze(all_tones, given_speed, signal_of(waves, 128, 128 * seconds, 0.01, motion: motion))
  })

  expect alarms(yearly(all_tones, analyses)).is_empty()
  found = suspects.find(all_tones, analyses[1])
  expect names(found.filter(it => not it.ambiguous)) == ["stage 3 mesh"]
}

test "a bearing's tone that moves is one unexplained peak, and a mesh's side peaks are none" {
  (seconds, motion) = each((150, drifts), (30, swings))
  heard = recorded(seconds, mesh(1.0) + [wave(800.0, 0.5)], motion)
  expect heard.unexplained_count == 1
  expect is_within_a_fifth(heard.unexplained[0].amplitude, 0.5)
}

test "parts whose smears overlap are both named, and neither's trend is judged" {
  [before, after] = [(even, 1.0), (Motion { swing: 0.008 }, 2.0)].map(((motion, amplitude)) => {
    Season { mesh: amplitude, noise: 0.1, tolerance: 0.8, motion }.analyzed()
  }) else panic("there are two")

  expect names(suspects.find(one_stage(), before)) == ["stage 1 mesh"]
  found = suspects.find(one_stage(), after)
  expect names(found) == ["stage 1 mesh", "stage 1 driven gear"] and found.all(it => it.ambiguous)
  series = yearly(one_stage(), [before, after])
  expect series.trend_of(:mesh(1)).verdict == :unknown
  expect series.trend_of(:driven(1)).verdict == :unknown
}

test "vibrations that were apart at an even speed aren't worse for being smeared together" {
  gap = mesh_hertz / 97.0
  waves = [mesh_hertz - gap, mesh_hertz, mesh_hertz + gap, mesh_hertz + 2.0 * motor_hertz].map(
    hertz => wave(hertz, 1.0)
  )
  [before, after] = [even, swings].map(motion => {
    Season { waves, noise: 0.1, tolerance: 2.5, motion }.analyzed()
  }) else panic("there are two")

  expect alarms(yearly(one_stage(), [before, after])).is_empty()
}

// A broken tooth knocks once a turn, which gives its mesh `count` fading sidebands on each side.
fn knocking(hertz: F64, teeth: Int, count: Int, strongest: F64) -> List<Wave> {
  List.filled_by(2 * count + 1, at => {
    side = F64(at - count)
    amplitude = if at == count { 1.0 } else { strongest * (1.0 - side.abs() / F64(count + 1)) }
    Wave { hertz: hertz * (1.0 + side / F64(teeth)), amplitude, phase: side }
  })
}

test "a broken tooth is named, though a drift runs its many sidebands together" {
  waves = knocking(mesh_hertz, 97, 10, 0.5)
  heard = Season { waves, noise: 0.1, tolerance: 1, motion: Motion { drift: 0.01 } }.analyzed()
  found = names(suspects.find(one_stage(), heard))
  expect found.has("stage 1 mesh") and found.has("stage 1 driven gear")
}

// ## At an even speed

test "a faint vibration is still found, and beside a sharp loud one its growth is too" {
  [before, after] = [0.003, 0.005].map(amplitude => {
    recorded(200, mesh(1.0) + [wave(mesh_hertz + motor_hertz, amplitude)], even)
  }) else panic("there are two")

  expect names(suspects.find(one_stage(), before)) == ["stage 1 mesh", "stage 1 driver gear"]
  expect alarms(yearly(one_stage(), [before, after])) == ["stage 1 driver gear"]
}

test "a vibration just outside a mesh's tolerance, or inside it, isn't added to the mesh" {
  (gap, unexplained) = each((0.6, 0), (1.4, 1))
  heard = recorded(30, mesh(1.0) + [wave(mesh_hertz + gap, 0.7)], even)
  expect (suspects.find(one_stage(), heard)[0].amplitude - 1.0).abs() < 0.01
  expect heard.unexplained_count == unexplained
}

test "a slow gear's small sidebands are its own, and so are ones that a faster mesh vouches for" {
  gap = slow_mesh_hertz / 104.0

  // With these second phases, the sidebands are just what a swing of the speed would make.
  (phase, fast_amplitude) = each((0.0, 0.0), (math.pi, 1.0))
  waves = [
    wave(slow_mesh_hertz, 1.0),
    wave(slow_mesh_hertz + gap, 0.05),
    Wave { hertz: slow_mesh_hertz - gap, amplitude: 0.05, phase },
    wave(mesh_hertz * 19.0 / 97.0, fast_amplitude),
  ]
  heard = analyze(three_stages(), given_speed, signal_of(waves, 256, 256 * 60))
  found = suspects.find(three_stages(), heard)
  expect names(found).has("stage 3 driven gear") and found.all(it => not it.ambiguous)
}

// ## Any gearbox, however its speed moves

type FewTeeth = Int where 5 <= it <= 40

// A train whose motor is at 300 rpm, and up to three of whose parts vibrate.
data Gearbox { teeth: [FewTeeth; 4], sources: [u8; 3], amplitudes: [u8; 3] }

data Source { tone: Tone, wave: Wave }

fn Gearbox.tones(self) -> List<Tone> {
  tones_of([
    Stage { driver: @teeth[0], driven: @teeth[1] },
    Stage { driver: @teeth[2], driven: @teeth[3] },
  ])
}

// Each is a main tone of a different part, with an amplitude from `faintest` to 1.
fn Gearbox.vibrating(self, faintest: F64) -> List<Source> {
  audible = @tones().filter(tone => tone.is_main and 4.0 < in_hertz(tone.frequency(300)) < 230.0)
  var found = List<Source>()
  for at, drawn in @sources {
    tone = audible[Int(drawn) % audible.size]
    if found.any(source => source.tone.part == tone.part) { continue }
    amplitude = scaled(1.0, faintest, @amplitudes[at])

    // Sources at one frequency are in phase, since two that cancel leave nothing to record.
    hertz = in_hertz(tone.frequency(300))
    phase = found.first_where(it => it.wave.hertz == hertz)?.wave.phase else F64(drawn)
    found.push(Source { tone, wave: Wave { hertz, amplitude, phase } })
  }

  found
}

fn Gearbox.record(self, made: Take, sources: [Source], motion: Motion) -> Analysis {
  signal = made.signal(sources.map(it => it.wave), 512, motion)
  analyze(@tones(), made.speed(300), signal)
}

fn expect_true_findings(gearbox: Gearbox, made: Take) {
  sources = gearbox.vibrating(faintest: 0.1)
  found = suspects.find(gearbox.tones(), gearbox.record(made, sources, made.motion()))
  for source in sources {
    suspect = found.first_where(it => it.part == "{source.tone.part}") else panic("it isn't named")
    own = suspect.evidence.first_where(it => it.cause == source.tone.cause) else panic("no peak")
    expect not own.also.is_empty() or is_within_a_fifth(own.amplitude, source.wave.amplitude)
  }

  for item in found.flat_map(it => copy it.evidence) {
    expect item.also.all(other => names(found).has(other))
  }
}

test "a part that plainly vibrates is named, and a peak of its own has its true amplitude" (
  gearbox: Gearbox,
  made: Take,
) {
  expect_true_findings(gearbox, made)
}

// The proofs about unchanged and doubled parts rest on this.
test "a plain vibration that's alone is within an eighth of its reading's bounds" (
  gearbox: Gearbox,
  made: Take,
) {
  source = gearbox.vibrating(faintest: 0.1)[0]
  heard = gearbox.record(made, [source], made.motion())
  for at, tone in gearbox.tones() {
    if tone.part != source.tone.part or tone.cause != source.tone.cause { continue }
    :peak(peak, _) = heard.readings[at] else panic("it has no peak")
    expect peak.least <= 1.125 * source.wave.amplitude
    expect peak.most >= 0.875 * source.wave.amplitude
  }
}

// The first source is doubled in the second recording, if `has_grown`.
fn expect_true_trends(gearbox: Gearbox, before: Take, after: Take, has_grown: Bool) {
  sources = gearbox.vibrating(faintest: 0.001)
  var later = copy sources
  if has_grown { later[0].wave.amplitude *= 2.0 }

  all_tones = gearbox.tones()
  [still, moving] = [(even, even), (before.motion(), after.motion())].map(((was, now)) => {
    yearly(all_tones, [gearbox.record(before, sources, was), gearbox.record(after, later, now)])
  }) else panic("there are two")

  // At any speed, noise can put this much between two measurements of one vibration.
  noise_limit = 4.0 * before.error().hypot(after.error())
  grown = sources[0].tone.part
  is_above_noise = sources[0].wave.amplitude > 0.01
  for part in parts_of(all_tones) {
    (trend, at_even_speed) = (moving.trend_of(part), still.trend_of(part).verdict)
    if has_grown and part == grown {
      expect trend.verdict != :steady or at_even_speed == :steady or not is_above_noise
    } else if not is_alarm(at_even_speed) {
      // When a shared peak has really grown, both of its parts are worse, as at an even speed.
      expect trend.evidence.all(rise => {
        is_real = sources.any(it => it.tone.part == part or rise.also.has("{it.tone.part}"))
        is_only_noise = is_real and rise.amplitude - rise.baseline < noise_limit
        (has_grown and rise.also.has("{grown}")) or is_only_noise
      })
    }
  }
}

test "movement never makes an unchanged part worse, or one that has doubled steady" (
  gearbox: Gearbox,
  before: Take,
  after: Take,
  has_grown: Bool,
) {
  expect_true_trends(gearbox, before, after, has_grown)
}

type WheelTeeth = Int where 60 <= it <= 110
type SidebandCount = Int where 3 <= it <= 20

test "a knocking gear and its mesh are named, however many sidebands it has" (
  teeth: WheelTeeth,
  count: SidebandCount,
  strongest: u8,
  made: Take,
) {
  all_tones = tones_of([Stage { driver: 23, driven: teeth }])
  waves = knocking(115.0, teeth, count, scaled(0.5, 0.1, strongest))
  heard = analyze(all_tones, made.speed(300), made.signal(waves, 512, made.motion()))
  found = names(suspects.find(all_tones, heard))
  expect found.has("stage 1 mesh") and found.has("stage 1 driven gear")
}

// ## Drawn cases that once failed

test "silent tones that are close to each other don't excuse a broad peak nearby" {
  expect_true_findings(
    Gearbox { teeth: [29, 25, 28, 12], sources: [0, 0, 174], amplitudes: [0, 0, 0] },
    Take { tolerance: 180, length: 37, shares: [0, 0, 8], period: 101, phase: 0, seed: 0 },
  )
}

test "a side peak isn't put down to a silent part between it and its source" {
  expect_true_findings(
    Gearbox { teeth: [7, 26, 11, 16], sources: [0, 0, 138], amplitudes: [0, 0, 0] },
    Take { tolerance: 102, length: 103, shares: [0, 0, 2], period: 0, phase: 0, seed: 0 },
  )
}

test "a side peak that's barely apart from its source isn't growth in a neighbor" {
  expect_true_trends(
    Gearbox { teeth: [6, 19, 5, 5], sources: [8, 0, 0], amplitudes: [0, 0, 0] },
    Take { tolerance: 0, length: 0, shares: [0, 0, 0], period: 0, phase: 0, seed: 0 },
    Take { tolerance: 7, length: 7, shares: [0, 0, 14], period: 7, phase: 24, seed: 2 },
    has_grown: true,
  )
  expect_true_trends(
    Gearbox { teeth: [17, 7, 9, 8], sources: [7, 0, 0], amplitudes: [0, 0, 0] },
    Take { tolerance: 0, length: 0, shares: [0, 0, 0], period: 0, phase: 0, seed: 0 },
    Take { tolerance: 0, length: 0, shares: [0, 0, 8], period: 0, phase: 4, seed: 0 },
    has_grown: true,
  )
  expect_true_trends(
    Gearbox { teeth: [18, 18, 12, 18], sources: [18, 5, 0], amplitudes: [0, 0, 0] },
    Take { tolerance: 0, length: 0, shares: [0, 0, 0], period: 0, phase: 0, seed: 0 },
    Take { tolerance: 0, length: 1, shares: [0, 0, 9], period: 0, phase: 0, seed: 0 },
    has_grown: true,
  )
}

test "a side peak isn't growth, though two loud neighbors beat at nearly the swing's rate" {
  expect_true_trends(
    Gearbox { teeth: [6, 13, 14, 22], sources: [8, 0, 94], amplitudes: [0, 0, 0] },
    Take { tolerance: 0, length: 17, shares: [0, 0, 0], period: 0, phase: 0, seed: 0 },
    Take { tolerance: 49, length: 34, shares: [0, 0, -12], period: 3, phase: 0, seed: 0 },
    has_grown: false,
  )
  expect_true_trends(
    Gearbox { teeth: [14, 11, 12, 11], sources: [159, 134, 0], amplitudes: [0, 0, 0] },
    Take { tolerance: 0, length: 92, shares: [0, 0, 0], period: 0, phase: 0, seed: 0 },
    Take { tolerance: 0, length: 30, shares: [0, 0, -13], period: 0, phase: 0, seed: 0 },
    has_grown: false,
  )
}

test "the side peak of the fastest swing isn't growth, though noise moves it a little further" {
  expect_true_trends(
    Gearbox { teeth: [5, 13, 24, 28], sources: [0, 54, 0], amplitudes: [0, 0, 0] },
    Take { tolerance: 0, length: 26, shares: [0, 0, 0], period: 0, phase: 0, seed: 0 },
    Take { tolerance: 12, length: 50, shares: [0, 0, -21], period: 0, phase: 0, seed: 0 },
    has_grown: false,
  )
}

test "a side peak isn't growth in a tone that's too close to resolve from its source" {
  expect_true_trends(
    Gearbox { teeth: [31, 28, 5, 5], sources: [0, 0, 0], amplitudes: [0, 0, 0] },
    Take { tolerance: 0, length: 102, shares: [0, 0, 0], period: 0, phase: 0, seed: 0 },
    Take { tolerance: 66, length: 74, shares: [0, 0, -21], period: 25, phase: 180, seed: 185 },
    has_grown: false,
  )
}

test "the noise under a faint peak isn't growth when the speed moves" {
  expect_true_trends(
    Gearbox { teeth: [6, 29, 5, 5], sources: [6, 198, 0], amplitudes: [0, 195, 0] },
    Take { tolerance: 0, length: 60, shares: [0, 0, 0], period: 0, phase: 0, seed: 0 },
    Take { tolerance: 201, length: 24, shares: [-22, 0, -1], period: 0, phase: 0, seed: 146 },
    has_grown: false,
  )
}

test "a swing is seen, though a neighbor's side peaks are near" {
  expect_true_trends(
    Gearbox { teeth: [6, 10, 13, 10], sources: [247, 202, 0], amplitudes: [0, 0, 0] },
    Take { tolerance: 0, length: 38, shares: [0, 0, 0], period: 0, phase: 0, seed: 0 },
    Take { tolerance: 94, length: 69, shares: [0, 0, -5], period: 20, phase: 0, seed: 0 },
    has_grown: false,
  )
}

test "two parts that partly canceled in a short recording aren't worse for being added up later" {
  expect_true_trends(
    Gearbox { teeth: [15, 7, 6, 12], sources: [3, 183, 52], amplitudes: [0, 0, 0] },
    Take { tolerance: 0, length: 0, shares: [0, 0, 0], period: 0, phase: 0, seed: 0 },
    Take { tolerance: 156, length: 56, shares: [0, 0, 1], period: 0, phase: 0, seed: 0 },
    has_grown: false,
  )
  expect_true_trends(
    Gearbox { teeth: [8, 27, 5, 6], sources: [0, 81, 170], amplitudes: [0, 0, 0] },
    Take { tolerance: 0, length: 0, shares: [0, 0, 0], period: 0, phase: 0, seed: 0 },
    Take { tolerance: 180, length: 133, shares: [0, 0, 2], period: 0, phase: 0, seed: 0 },
    has_grown: false,
  )
}

test "a side peak that falls on a faint part's own vibration isn't growth" {
  expect_true_trends(
    Gearbox { teeth: [17, 22, 12, 14], sources: [0, 56, 167], amplitudes: [0, 166, 0] },
    Take { tolerance: 0, length: 47, shares: [0, 0, 0], period: 0, phase: 0, seed: 0 },
    Take { tolerance: 0, length: 72, shares: [0, 0, -21], period: 30, phase: 0, seed: 0 },
    has_grown: false,
  )
}

test "a side peak that's out of place isn't growth, though a loud neighbor lends it a beat" {
  expect_true_trends(
    Gearbox { teeth: [5, 5, 8, 27], sources: [117, 0, 32], amplitudes: [0, 0, 0] },
    Take { tolerance: 0, length: 1, shares: [0, 0, 0], period: 0, phase: 0, seed: 0 },
    Take { tolerance: 89, length: 31, shares: [-22, 0, -16], period: 4, phase: 0, seed: 0 },
    has_grown: false,
  )
}

test "a swing that keeps step with a shaft isn't growth in what vibrates there already" {
  expect_true_trends(
    Gearbox { teeth: [6, 39, 5, 25], sources: [131, 0, 109], amplitudes: [0, 0, 117] },
    Take { tolerance: 0, length: 10, shares: [0, 0, 0], period: 0, phase: 0, seed: 0 },
    Take { tolerance: 4, length: 50, shares: [0, 0, -64], period: 3, phase: 0, seed: 0 },
    has_grown: true,
  )
}

test "noise that overstates a faint peak by half isn't growth" {
  expect_true_trends(
    Gearbox { teeth: [5, 11, 5, 5], sources: [0, 0, 174], amplitudes: [0, 0, 177] },
    Take { tolerance: 0, length: 116, shares: [20, 0, 0], period: 0, phase: 0, seed: 0 },
    Take { tolerance: 200, length: 0, shares: [-21, 0, 0], period: 0, phase: 0, seed: 50 },
    has_grown: false,
  )
}

// ## Odd input

test "any samples can be analyzed, for any train, speed and tolerance" (
  stages: Stages,
  speed: Speed,
  sample_rate: SampleRate,
  pattern: List<i16>,
  motion: i8,
) {
  var samples = signal_of([wave(900.0, 1.0)], count: 2_048, motion: Motion {
    swing: F64(motion) / 512.0,
  }).samples

  for at, sample in pattern.first_items(samples.size) { samples[at] += F64(sample) }
  all_tones = tones_of(stages)
  expect analyze(all_tones, speed, Signal { sample_rate, samples }).readings.size == all_tones.size
}

test "the widest tolerance of the fastest train doesn't overflow" {
  all_tones = tones_of(List.filled(12, Stage { driver: 10_000, driven: 1 }))
  heard = analyze(all_tones, Speed { rpm: 1_500, tolerance: 100 }, signal_of([wave(25.0, 1.0)]))

  // The motor may be all but stopped, so the peak could be any part's.
  expect names(suspects.find(all_tones, heard)) == parts_of(all_tones).map(part => "{part}")
}

test "the widest tolerance doesn't overflow when a moving peak fits the highest tone there can be" {
  all_tones = tones_of([Stage { driver: 6_365, driven: 1 }, Stage { driver: 5_000, driven: 1 }])
  moving = signal_of([wave(900.0, 1.0)], count: 2_048, motion: Motion { swing: -13.0 / 512.0 })
  speed = Speed { rpm: 377.063, tolerance: 100 }
  heard = analyze(all_tones, speed, Signal { ..moving, sample_rate: 1 })
  expect heard.readings.all(reading => reading is :peak(_, _))
}
