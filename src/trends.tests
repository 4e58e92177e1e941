import ./analysis { analyze, Speed }
import ./signal { Signal, Thousandths }
import ./synthetic { mill_tones, signal_of, wave, Wave, year, yearly }
import ./tones
import ./train { Stage }

const exact_speed = Speed { rpm: 1_500, tolerance: 0 }

fn series_of(signals: [Signal]) -> Series {
  yearly(mill_tones(), signals.map(signal => analyze(mill_tones(), exact_speed, signal)))
}

// The motor's shaft vibrates at each of these amplitudes in turn.
fn motor_trend(amplitudes: [F64]) -> Trend {
  signals = List.filled_by(amplitudes.size, at => {
    signal_of([wave(25.0, amplitudes[at])], rate: 512, count: 2_048, seed: u64(at))
  })

  series_of(signals).trend_of(:shaft(0))
}

test "growth is found whether it's slow, sudden, new, or since a repair" {
  expect motor_trend([1.0, 1.1, 1.2, 1.3, 1.45, 1.6, 1.75, 1.9, 2.1]).verdict == :worse
  expect motor_trend(List.filled(20, 1.0) + [2.0, 2.0, 2.0]).verdict == :worse
  expect motor_trend([0.0, 0.1]).verdict == :worse
  expect motor_trend([5.0, 5.0, 5.0, 1.0, 1.0, 1.0, 3.0, 3.0, 3.0]).verdict == :worse
}

test "a rise in only some of the latest recordings is a possibility, with its evidence" {
  trend = motor_trend([1.0, 1.0, 1.0, 1.0, 3.0, 1.0])
  expect trend.verdict == :possibly_worse
  expect trend.evidence.map(it => "{it.cause} {it.growth}") == ["1x rotation 3"]
  expect trend.evidence[0].taken == year(4)
  expect motor_trend([1.0, 1.0, 1.0, 1.0, 1.0, 3.0]).verdict == :possibly_worse
}

test "a part that's loud, silent or improving is steady, up to 1.5 times its baseline" {
  expect motor_trend(List.filled(6, 9.0)).verdict == :steady
  expect series_of(List.filled(6, signal_of([wave(575.0, 1.0)]))).trend_of(:shaft(0)).verdict
    == :steady
  expect motor_trend(List.filled(6, 0.0)).verdict == :unknown  // Nothing vibrates.
  expect motor_trend([3.0, 2.0, 1.0, 0.1]).verdict == :steady
  expect motor_trend([3.0, 2.0, 1.0, 0.0]).verdict == :unknown  // Nothing else vibrates.
  expect motor_trend([1.0, 1.49]).verdict == :steady
  expect motor_trend([1.0, 1.51]).verdict == :worse
}

test "one odd recording in the past doesn't move the baseline" {
  expect motor_trend([1.0, 0.1] + List.filled(7, 1.0)).verdict == :steady
  expect motor_trend([0.1] + List.filled(8, 1.0)).verdict == :possibly_worse  // By its first level.
  expect motor_trend([9.0, 1.0, 1.0, 1.0, 1.0, 9.0, 2.0, 2.0, 2.0]).verdict == :worse
}

test "one loud season doesn't hide a rise over the seasons on both sides of it" {
  expect motor_trend([1.0, 9.0, 1.0] + List.filled(each(2, 3), 3.0)).verdict == :worse
}

// No two of these are within a few percent of 1.5 or 2 times each other.
table Loudness | amplitude: F64 {
  faint        | 1.0
  low          | 1.3
  middling     | 1.7
  loud         | 2.8
}

type History = List<Loudness> where 2 <= it.size <= 14

// The claims only say that some earlier recording bears a verdict out, and not which.
test "over many seasons, a verdict is what the notes' baseline gives" (history: History) {
  levels = history.map(it => it.amplitude)
  count = if levels.size >= 6 { 3 } else if levels.size >= 4 { 2 } else { 1 }
  (earlier, recent) = (levels[..levels.size - count], levels.last_items(count))
  half = (earlier.size + 1) / 2
  of_halves = min(earlier[..half].sorted()[half / 2], earlier.last_items(half).sorted()[half / 2])
  baseline = min(of_halves, earlier.sorted()[earlier.size / 2])
  risen = recent.count(level => level > 1.5 * baseline)
  expected: Verdict = if risen == count {
    :worse
  } else if risen > 0 or levels[levels.size - 1] > 2.0 * levels[0] {
    :possibly_worse
  } else {
    :steady
  }

  expect motor_trend(levels).verdict == expected
}

test "a part that's louder now than in most of its earlier seasons is worse, in any order" {
  earlier = List.filled_by(each(3..=7), _ => each(1.0, 9.0))
  if 2 * earlier.count(level => level == 1.0) > earlier.size {
    expect motor_trend(earlier + [3.0, 3.0, 3.0]).verdict == :worse
  }
}

test "a part is followed from one motor speed to another" {
  analyses = [(1_200, 1.0), (1_500, 2.0)].map(((rpm, amplitude)) => {
    speed = Speed { rpm: Thousandths.units(1_000 * rpm), tolerance: 0 }
    analyze(mill_tones(), speed, signal_of([wave(F64(23 * rpm) / 60.0, amplitude)]))
  })

  expect yearly(mill_tones(), analyses).trend_of(:mesh(1)).evidence.map(it => it.growth) == [2.0]
}

test "a part isn't steady if a recording was too noisy or too short to show it" {
  clear = signal_of([wave(25.0, 0.1)])
  poor = if each(true, false) {
    signal_of([wave(25.0, 0.1)], noise: 5.0)
  } else {
    signal_of([], count: 1_024)
  }

  expect series_of([clear, poor]).trend_of(:shaft(0)).verdict == :unknown
  expect series_of([poor, clear]).trend_of(:shaft(0)).verdict == :unknown
}

test "sidebands that a short recording blends with their mesh are neither growth nor steadiness" {
  waves = [wave(112.629, 1.0), wave(111.272, 0.4), wave(113.986, 0.4)]
  (long, short) = (signal_of(waves, count: 32_768), signal_of(waves, count: each(1_024, 6_000)))
  expect series_of([long, short]).trend_of(:driven(2)).verdict == :unknown
  expect series_of([short, long]).trend_of(:driven(2)).verdict == :unknown
  expect series_of([long, short]).trend_of(:mesh(2)).evidence.is_empty()
  expect series_of([long, long]).trend_of(:driven(2)).verdict == :steady
}

test "a part isn't steady if noise now hides a harmonic that it had" {
  waves = [wave(25.0, 9.0), wave(50.0, 0.01)]
  (clear, noisy) = (signal_of(waves), signal_of(waves, noise: 1.0))
  expect series_of([clear, noisy]).trend_of(:shaft(0)).verdict == :unknown
  expect series_of([signal_of(waves[..1]), noisy]).trend_of(:shaft(0)).verdict == :steady
}

test "a harmonic that shares an unchanged peak leaves its part steady" {
  // The pinion's lower sideband is at the motor's third harmonic.
  all_tones = tones.tones_of([Stage { driver: 4, driven: 7 }])
  heard = analyze(all_tones, exact_speed, signal_of([wave(25.0, 1.0), wave(75.0, 1.0)]))
  series = yearly(all_tones, [heard, heard])
  expect series.trend_of(:shaft(0)).verdict == :steady
  expect series.trend_of(:driver(1)).verdict == :unknown
}

test "when a shared peak grows, both of its parts are worse" {
  series = series_of([1.0, 2.0].map(amplitude => signal_of([wave(112.629, amplitude)])))
  ranked = most_urgent_first(tones.parts_of(series.tones).map(part => series.trend_of(part)))
  expect ranked.count(trend => trend.verdict is :worse) == 2
  expect ranked[..2].map(trend => "{trend.part} or {trend.evidence[0].also.join(",")}")
    == ["stage 2 driven gear or stage 2 mesh", "stage 2 mesh or stage 2 driven gear"]
}

test "a shaft's growth isn't hidden by a louder mesh whose sidebands reach it" {
  all_tones = tones.tones_of([Stage { driver: 1, driven: 20 }, Stage { driver: 23, driven: 90 }])
  analyses = [0.1, 0.3].map(amplitude => {
    analyze(all_tones, exact_speed, signal_of([wave(25.0, amplitude), wave(28.75, 1.0)]))
  })

  series = yearly(all_tones, analyses)
  expect series.trend_of(:shaft(0)).verdict == :worse
}

fn expect_no_false_alarm(lengths: [u8; 2], phases: [u8; 4]) {
  signals = List.filled_by(2, at => {
    waves = [
      wave(25.0, 0.3),
      wave(112.629, 1.0),
      Wave { hertz: 111.272, amplitude: 0.1, phase: F64(phases[at]) },
      Wave { hertz: 118.557, amplitude: 0.05, phase: F64(phases[at + 2]) },
    ]
    signal_of(waves, rate: 512, count: 128 + 16 * Int(lengths[at]), seed: u64(at))
  })

  series = series_of(signals)
  for part in tones.parts_of(series.tones) { expect series.trend_of(part).evidence.is_empty() }
}

test "an unchanged gearbox is never worse, however long each recording is" (
  lengths: [u8; 2],
  phases: [u8; 4],
) {
  expect_no_false_alarm(lengths, phases)
}

test "the bump that's left where two close vibrations cancel isn't growth" {
  expect_no_false_alarm([110, 37], [0, 66, 0, 0])
}

fn risen(part: Str, verdict: Verdict, growth: F64) -> Trend {
  item = Evidence { cause: "", taken: year(0), amplitude: growth, baseline: 1.0, growth, also: [] }
  Trend { part, verdict, evidence: [item] }
}

test "trends go by verdict and then by growth, and keep their order in a tie" {
  found = [
    Trend { part: "e", verdict: :steady, evidence: [] },
    risen("d", :possibly_worse, 9.0),
    risen("b", :worse, 2.0),
    risen("a", :worse, 3.0),
    risen("c", :worse, each(2.0, F64.nan())),
  ]
  expect most_urgent_first(found).map(trend => trend.part).join("") == "abcde"
}
