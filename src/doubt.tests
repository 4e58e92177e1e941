// What a mechanic is told when a recording can't vouch for a part.
import ./analysis { Analysis, analyze, Speed }
import ./bearing { Bearing }
import ./signal { Signal, Thousandths }
import ./suspects { unheard_parts }
import ./synthetic {
  all_of, between, compared, mesh_and_motor, mill_tones, Motion, scaled, Season, signal_of, Take,
  verdicts, wave, Wave, yearly,
}
import ./tones { Part, Rpm, Tone, tones_of }
import ./train { Stage }
import ./verdict { Verdict }

const usual_speed = Speed { rpm: 1_500, tolerance: 0.2 }

fn verdict_from(all_tones: [Tone], part: Part, analyses: List<Analysis>) -> Verdict {
  yearly(all_tones, analyses).trend_of(part).verdict
}

fn mill_verdict(part: Part, speed: Speed, signals: [Signal]) -> Verdict {
  verdict_from(mill_tones(), part, signals.map(signal => analyze(mill_tones(), speed, signal)))
}

// ## Near half the sample rate

test "a mesh isn't cleared when a fast motor may have carried it out of hearing" {
  speed = Speed { rpm: 1_500, tolerance: 2 }
  before = signal_of([wave(575.0, 1.0)], rate: 1_160)
  after = signal_of([wave(575.0, 3.0)], rate: 1_160, motion: Motion { offset: 0.015 })
  expect mill_verdict(:mesh(1), speed, [before, after]) == :unknown
  expect mill_verdict(:mesh(1), speed, [after, before]) == :unknown
  expect unheard_parts(mill_tones(), analyze(mill_tones(), speed, after)).has(:mesh(1))
}

test "a mesh isn't worse for having been partly canceled by its mirror image" {
  waves = [Wave { hertz: 575.0, amplitude: 1.0, phase: F64(each(0..16)) / 5.0 }]
  signals = [signal_of(waves, rate: 1_151, count: 1_024), signal_of(waves)]
  expect mill_verdict(:mesh(1), Speed { rpm: 1_500, tolerance: 0 }, signals) == :unknown
}

// A mesh within 8 Hz of 256 Hz is sampled once at 512 Hz and once at 1,024 Hz.
test "near half the sample rate, an unchanged mesh is never worse, nor a doubled one steady" (
  gap: i8,
  takes: [Take; 2],
  is_slow_first: Bool,
  has_grown: Bool,
) {
  all_tones = tones_of([Stage { driver: 6, driven: 7 }])
  rpm: Rpm = Thousandths.units(2_560_000 + 5 * Int(gap) * Int(gap).abs())
  analyses = List.filled_by(2, at => {
    made = takes[at]
    amplitude = if has_grown and at == 1 { 2.0 } else { 1.0 }
    mesh = Wave { hertz: F64(rpm.units) / 10_000.0, amplitude, phase: F64(made.seed) }
    rate = if is_slow_first == (at == 0) { 512 } else { 1_024 }
    analyze(all_tones, made.speed(rpm), made.signal([mesh], rate, made.motion()))
  })

  expect verdict_from(all_tones, :mesh(1), analyses) != if has_grown { :steady } else { :worse }
}

// ## After the sample rate is raised

// Only the last three seasons can hear a vibration at over 1,024 Hz.
fn newly_heard(hertz: F64, levels: [F64; 3]) -> List<Season> {
  List.filled(3, mesh_and_motor)
    + levels.map(it => Season { ..mesh_and_motor, rate: 4_096, waves: [wave(hertz, it)] })
}

test "a mesh is unknown if it has a peak that no earlier recording could hear" {
  series = compared(newly_heard(1_138.5, each([1.0, 3.0, 9.0], [1.0; 3])))
  expect verdicts(series) == "unknown steady steady steady steady"
  expect series.trend_of(:mesh(1)).verdict == :unknown
}

test "a bearing is unknown if it has a peak that no earlier recording could hear" {
  bearing = Bearing { name: "in", shaft: 0, outer: 11.4, inner: 13.6, roller: 11.1 }
  series = compared(newly_heard(1_024.95, [0.1, 0.3, 0.9]), [bearing])
  expect verdicts(series) == "unknown {all_of(5, :steady)}"
  expect series.trend_of(:bearing("in")).verdict == :unknown
  expect verdicts(compared(newly_heard(1_024.95, [0.0; 3]), [bearing])) == all_of(6, :steady)
}

test "a newly heard peak's growth shows once the seasons that couldn't hear it are left out" {
  trend = compared(newly_heard(1_138.5, [1.0, 3.0, 9.0])[3..]).trend_of(:mesh(1))
  expect trend.verdict == :worse and trend.evidence is [item] and 8.8 < item.growth < 9.2
}

test "a newly heard frequency with no peak is let off" {
  expect verdicts(compared(newly_heard(1_138.5, [0.0; 3]))) == all_of(5, :steady)
}

// ## A peak that may not be the tone's own

test "a shaft that's too slow to hear isn't cleared by its harmonic's peak" {
  all_tones = tones_of([Stage { driver: 10, driven: 100 }])
  analyses = [0.2, 0.6].map(amplitude => {
    signal = signal_of([wave(2.5, amplitude), wave(7.5, 1.0)], count: 3_000)
    analyze(all_tones, usual_speed, signal)
  })

  expect verdict_from(all_tones, :shaft(1), analyses) == :unknown
}

test "a mesh that has grown ninefold isn't cleared by a louder hum within its tolerance" {
  signals = [0.1, 0.9].map(amplitude => {
    signal_of([wave(575.0, amplitude), wave(575.8, 1.0)], 2_048, 32_768)
  })

  expect mill_verdict(:mesh(1), usual_speed, signals) == :unknown
}

// The shaft makes from 1 to 400 turns in the second. The hum is at one of its harmonics, or else 1
// to 3 resolutions above it, and may be missing from either recording.
test "a shaft that has doubled is never steady, whatever hums beside it at an even speed" (
  turns: u8,
  level: u8,
  gap: u8,
  made: Take,
) {
  all_tones = tones_of([Stage { driver: 997, driven: 11 }])
  rpm: Rpm = Thousandths.units(scaled(60_000.0, 24_000_000.0, turns).to_int_clamped())
  hertz = F64(rpm.units) / 60_000.0
  hum_hertz = each(2.0 * hertz, 3.0 * hertz, hertz + between(6.0, 18.0, gap))
  hums = each([1.0, 1.0], [1.0, 0.0], [0.0, 1.0])
  analyses = List.filled_by(2, at => {
    amplitude = F64(at + 1) * scaled(0.02, 2.0, level)
    waves = [Wave { hertz, amplitude, phase: F64(made.phase) }, wave(hum_hertz, hums[at])]
    analyze(all_tones, made.speed(rpm), signal_of(waves, 1_024, 1_024, seed: u64(at)))
  })

  expect verdict_from(all_tones, :shaft(0), analyses) != :steady
}

// ## Noise that hides a tone

test "a gear isn't steady in a noisy recording for having shared its mesh's peak" {
  [before, after] = [(0.05, 0.01, 4_096), (0.2, 4.0, 20_480)].map(((amplitude, noise, count)) => {
    waves = [wave(112.629, 1.0), wave(111.272, amplitude), wave(113.986, amplitude)]
    signal_of(waves, 2_048, count, noise)
  }) else panic("there are two")

  expect mill_verdict(:driven(2), usual_speed, [before, after]) == :unknown
}

test "noisy seasons don't outvote the one that showed how faint a part was" {
  signals = [(0.05, 4.0), (0.05, 0.01), (0.05, 4.0), (0.2, 4.0), (0.2, 4.0)].map(
    ((amplitude, noise)) => signal_of([wave(575.0, amplitude)], noise: noise)
  )
  expect mill_verdict(:mesh(1), usual_speed, signals) == :unknown
}

// Only a recording of over 4.4 seconds tells the second mesh from its driven gear's sidebands.
table Quality | seconds: Int | noise: F64 {
  good        | 8            | 0.01
  short       | 2            | 0.01
  noisy       | 8            | 2.0
}

test "a gear that was once seen is never steady in noise that could hide its doubling" {
  earlier = List.filled_by(each(3, 4), _ => each(Quality.all))
  seasons = earlier + List.filled(3, Quality.noisy)
  signals = List.filled_by(seasons.size, at => {
    amplitude = if at < earlier.size { 0.05 } else { 0.1 }
    waves = [wave(112.629, 1.0), wave(111.272, amplitude), wave(113.986, amplitude)]
    signal_of(waves, 256, 256 * seasons[at].seconds, seasons[at].noise, u64(at))
  })

  if earlier.any(quality => quality is not :noisy) {
    expect mill_verdict(:driven(2), usual_speed, signals) == :unknown
  }
}
