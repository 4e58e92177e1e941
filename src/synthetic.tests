// Makes up recordings for the other tests, and reads back what's found in them.
import math { tau }
import random
import ./analysis { Analysis, analyze, Speed, TolerancePercent }
import ./bearing { Bearing, SlipPercent }
import ./brief { Brief }
import ./series { Series }
import ./signal { Signal, Thousandths }
import ./state { Gearbox, Name }
import ./suspects { Suspect }
import ./tones { Rpm, Tone }
import ./train { Stage }
import ./trends { Evidence, Trend }
import ./verdict { Verdict }

pub data Wave { hertz: F64, amplitude: F64, phase: F64 = 0.0 }

pub fn wave(hertz: F64, amplitude: F64) -> Wave { Wave { hertz, amplitude } }

// How the motor's speed moves, in fractions of the speed that's given. It drifts in a straight line
// from `drift` below `offset` to as far above, and swings either way once in each `period` seconds.
pub data Motion {
  offset: F64 = 0.0,
  drift: F64 = 0.0,
  swing: F64 = 0.0,
  period: F64 = 7.0,
  phase: F64 = 0.0,
}

// Returns how long the motor would take at the given speed to turn as far as it has by now.
fn Motion.even_seconds(self, now: F64, length: F64) -> F64 {
  swung = @swing * @period / tau * (@phase.cos() - (tau * now / @period + @phase).cos())
  now + @offset * now + @drift * now * (now / length - 1.0) + swung
}

fn Motion.speed_at(self, now: F64, length: F64) -> F64 {
  swung = @swing * (tau * now / @period + @phase).sin()
  1.0 + @offset + @drift * (2.0 * now / length - 1.0) + swung
}

// As with an anti-aliasing filter, a wave is left out while it's over half the sample rate.
pub fn signal_of(
  waves: [Wave],
  rate: Int = 4_096,
  count: Int = 8_192,
  noise: F64 = 0.01,
  seed: u64 = 1,
  motion: Motion = Motion {},
) -> Signal {
  var rng = random.new(seed)
  samples = List.filled_by(count, at => {
    (now, length) = (F64(at) / F64(rate), F64(count) / F64(rate))
    seconds = motion.even_seconds(now, length)
    cutoff = F64(rate) / 2.0 / motion.speed_at(now, length)
    noise * rng.normal() + math.sum_of(waves, it => {
      if it.hertz > cutoff {
        0.0
      } else {
        it.amplitude * (tau * it.hertz * seconds + it.phase).sin()
      }
    })
  })

  Signal { sample_rate: Thousandths.units(1_000 * rate), samples }
}

// Spreads a generated number over a range.
pub fn between(low: F64, high: F64, drawn: u8) -> F64 { low + (high - low) * F64(drawn) / 255.0 }

// Spreads a generated number over a range, with as many in each octave.
pub fn scaled(low: F64, high: F64, drawn: u8) -> F64 { between(low.ln(), high.ln(), drawn).exp() }

const take_noise = 0.02

// How one recording is made. The speed's offset, drift and swing share out the tolerance.
pub data Take { tolerance: u8, length: u8, shares: [i8; 3], period: u8, phase: u8, seed: u8 }

// The tolerance is from 0.1% to 5%.
pub fn Take.speed(self, rpm: Rpm) -> Speed {
  Speed { rpm, tolerance: Thousandths.units(@tolerance_units()) }
}

fn Take.tolerance_units(self) -> Int { scaled(100.0, 5_000.0, @tolerance).to_int_clamped() }

pub fn Take.motion(self) -> Motion {
  whole = F64(max(@shares.sum(share => Int(share).abs()), 64))
  unit = F64(@tolerance_units()) / 100_000.0 / whole
  Motion {
    offset: unit * F64(@shares[0]),
    drift: unit * F64(@shares[1]),
    swing: unit * F64(@shares[2]),
    period: scaled(1.0, 100.0, @period),
    phase: F64(@phase),
  }
}

// At 512 samples a second, it lasts from 4 to 128 seconds.
fn Take.count(self) -> Int { scaled(2_048.0, 65_536.0, @length).to_int_clamped() }

// The standard deviation of a measured amplitude.
pub fn Take.error(self) -> F64 { 2.0 * take_noise / F64(@count()).sqrt() }

pub fn Take.signal(self, waves: [Wave], rate: Int, motion: Motion) -> Signal {
  signal_of(waves, rate, @count(), take_noise, u64(@seed), motion)
}

// At 1,500 rpm, its shafts turn at 25, 5.928 and 1.357 Hz, and its teeth mesh at 575 and 112.6 Hz.
pub fn mill_tones() -> List<Tone> {
  tones.tones_of([Stage { driver: 23, driven: 97 }, Stage { driver: 19, driven: 83 }])
}

pub fn train_of(teeth: [(Int, Int)]) -> List<Tone> { tones.tones_of(stages_of(teeth)) }

fn stages_of(teeth: [(Int, Int)]) -> List<Stage> {
  teeth.map(((driver, driven)) => Stage { driver, driven })
}

const usual_teeth = [(23, 97)]

pub fn one_stage() -> List<Tone> { train_of(usual_teeth) }

// At 1,485 rpm, its last mesh is at 28.2 Hz, and its last shaft turns at 0.27 Hz.
pub const three_stage_teeth = [(23, 97), (19, 83), (21, 104)]

pub fn three_stages() -> List<Tone> { train_of(three_stage_teeth) }

pub const bearing_in = Bearing { name: "in", shaft: 0, outer: 3.585, inner: 5.415, roller: 4.714 }
pub const bearing_out = Bearing { name: "out", shaft: 1, outer: 6.12, inner: 8.88, roller: 5.25 }

// Its outer race is at 74.99 Hz, which is within its slip of three times the motor's speed.
pub const bearing_near = Bearing { name: "near", shaft: 0, outer: 3.03, inner: 4.97, roller: 3.9 }

pub fn on_one_stage(bearings: [Bearing]) -> List<Frozen<Tone>> {
  Gearbox { stages: stages_of(usual_teeth), bearings: copy bearings }.bearing_tones()
}

// A damaged outer race on the shaft of a motor that turns at 5 Hz. It slips by some of its `slip`.
pub data Fault { figure: Figure, slip: SlipPercent, slipped: u8, loudness: u8 }

pub type Figure = Thousandths where 1.5 <= it <= 45

pub fn Fault.bearing(self, name: Name) -> Bearing {
  Bearing { name, shaft: 0, outer: @figure, inner: 900, roller: 900, slip_percent: @slip }
}

pub fn Fault.wave(self) -> Wave {
  slip = between(-1.0, 1.0, @slipped) * F64(@slip.units) / 100_000.0
  wave(F64(@figure.units) / 200.0 * (1.0 + slip), between(0.1, 2.0, @loudness))
}

pub fn encoded(samples: [F64]) -> List<u8> {
  var bytes = List<u8>()
  for sample in samples { bytes.put_le32(F32(sample).bits()) }
  bytes
}

// ## Seasons

// At 1,485 rpm, these are the frequencies of the motor and of a mesh whose driver has 23 teeth.
pub const motor_hertz = 24.75
pub const mesh_hertz = 569.25

// The usual recording, in which nothing vibrates but what a test gives it. `mesh` and `motor` are
// the amplitudes at those two frequencies. They and `waves` are given as at 1,485 rpm, and move
// with the motor's true speed, while `hums` don't.
pub data Season {
  mesh: F64 = 0.0,
  motor: F64 = 0.0,
  waves: List<Wave> = [],
  hums: List<Wave> = [],
  noise: F64 = 0.05,
  rpm: Rpm = 1_485,  // As it's given. The true speed is off from that by `motion`.
  tolerance: TolerancePercent = 0.2,
  motion: Motion = Motion {},
  rate: Int = 2_048,
  seconds: F64 = 30.0,
  gap: (Int, Int) = (0, 0),  // From one second to another, the sensor only picks up hums and noise.
  is_padded: Bool = false,   // Whether the gap has zeros instead.
}

pub const mesh_and_motor = Season { mesh: 1.0, motor: 0.2 }

pub fn Season.signal(self, seed: u64) -> Signal {
  waves = (@waves + [wave(mesh_hertz, @mesh), wave(motor_hertz, @motor)])
    .filter(it => it.amplitude > 0.0)
    .map(it => Wave { ..it, hertz: it.hertz * F64(@rpm.units) / 1_485_000.0 })

  count = (F64(@rate) * @seconds).to_int() else panic("a season's length is finite")
  var signal = signal_of(waves, @rate, count, 0.0, seed, @motion)
  still = signal_of(@hums, @rate, count, @noise, seed)
  for at, sample in still.samples { signal.samples[at] += sample }
  for at in @gap.0 * @rate..@gap.1 * @rate {
    signal.samples[at] = if @is_padded { 0.0 } else { still.samples[at] }
  }

  signal
}

pub fn Season.analyzed(
  self,
  bearings: [Bearing] = [],
  teeth: [(Int, Int)] = usual_teeth,
  seed: u64 = 1,
) -> Analysis {
  gearbox = Gearbox { stages: stages_of(teeth), bearings: copy bearings }
  speed = Speed { rpm: @rpm, tolerance: @tolerance }
  analyze(train_of(teeth), speed, @signal(seed), gearbox.bearing_tones())
}

// Each season has its own noise.
pub fn compared(
  seasons: [Season],
  bearings: [Bearing] = [],
  teeth: [(Int, Int)] = usual_teeth,
) -> Series {
  analyses = List.filled_by(seasons.size, at => seasons[at].analyzed(bearings, teeth, u64(at)))
  yearly(train_of(teeth), analyses)
}

// The mesh is at each of these levels in turn.
pub fn mesh_seasons(levels: [F64], motor: F64 = 0.0) -> List<Season> {
  levels.map(mesh => Season { mesh, motor })
}

// Only these vibrate. Each has a frequency, and a level in each season.
pub fn six_seasons(vibrations: [(F64, [F64; 6])]) -> List<Season> {
  List.filled_by(6, at => Season {
    waves: vibrations.map(((hertz, levels)) => wave(hertz, levels[at])),
  })
}

pub fn year(number: Int) -> Moment { Moment.epoch() + 24h * 365 * number }

pub fn yearly(all_tones: [Tone], take analyses: List<Analysis>) -> Series {
  times = List.filled_by(analyses.size, year)
  Series.of(all_tones, times, analyses, search => search.run())
}

// ## What's found

pub fn names(found: [Suspect]) -> List<Text> { found.map(it => it.part) }

fn trends_in(series: Series) -> List<Trend> { series.parts().map(part => series.trend_of(part)) }

// Returns every part's verdict, most urgent first.
pub fn verdicts(series: Series) -> Text {
  trends.most_urgent_first(trends_in(series)).map(trend => trend.verdict.name).join(" ")
}

// Returns what `verdicts` gives for this many parts that have one verdict.
pub fn all_of(count: Int, verdict: Verdict) -> Text {
  List.filled(count, "{verdict.name}").join(" ")
}

pub fn brief_of(series: Series) -> Brief { Brief.of("mill-1", trends_in(series)) }

pub fn is_about(item: Evidence, amplitude: F64, baseline: F64) -> Bool {
  [item.amplitude / amplitude, item.baseline / baseline, item.growth * baseline / amplitude].all(
    ratio => 0.98 < ratio < 1.02
  )
}
