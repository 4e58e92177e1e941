// What a comparison tells a mechanic of a gearbox's bearings.
import ./analysis { analyze, Speed }
import ./bearing { Bearing }
import ./synthetic {
  bearing_in, bearing_near, bearing_out, bearing_recording, Motion, on_one_stage, one_stage,
  signal_of, verdicts, wave, Wave, yearly,
}
import ./trends { Verdict }

fn seasons_of(bearings: [Bearing], seasons: [List<Wave>], motion: Motion = Motion {}) -> Series {
  yearly(
    one_stage(),
    List.filled_by(
      seasons.size,
      at => bearing_recording(bearings, seasons[at], u64(at), motion: motion),
    ),
  )
}

// The outer race of "in", which slips by another amount in each season.
fn slipping(levels: [F64; 6], harmonic: F64 = 1.0, others: [Wave] = []) -> List<List<Wave>> {
  places = [88.7, 87.4, 88.1, 87.2, 88.5, 87.6]
  List.filled_by(6, at => others + [wave(harmonic * places[at], levels[at])])
}

const wearing = [0.05, 0.05, 0.1, 0.5, 1.0, 2.0]
const creeping = [1.0, 1.5, 1.8, 2.0, 2.1, 2.2]

fn is_about(item: Evidence, amplitude: F64, baseline: F64) -> Bool {
  [item.amplitude / amplitude, item.baseline / baseline, item.growth * baseline / amplitude].all(
    ratio => 0.97 < ratio < 1.03
  )
}

fn steady(count: Int) -> Text { List.filled(count, "steady").join(" ") }

test "a bearing is followed from season to season, wherever it slips to" {
  series = seasons_of([bearing_in, bearing_out], slipping(wearing))
  expect verdicts(series) == "worse {steady(6)}"
  expect trend_of(series, :bearing("in")).evidence is [item]
    and is_about(item, 2.0, 0.05)
    and item.cause == "1x outer race"
    and item.taken == series.times[5]
  expect verdicts(seasons_of([bearing_in, bearing_out], slipping([0.3; 6]))) == steady(7)
}

test "a bearing that has crept up to twice its first level is possibly worse" {
  trend = trend_of(seasons_of([bearing_in], slipping(creeping)), :bearing("in"))
  expect trend.verdict == :possibly_worse and trend.evidence is [item] and is_about(item, 2.2, 1.0)
}

test "a bearing isn't steady beside a hum that fits it" {
  (harmonic, motion) = (each(1.0, 2.0), each(Motion {}, Motion { swing: 0.001_5, period: 1.5 }))
  seasons = slipping([0.1, 0.1, 0.1, 0.3, 0.3, 0.3], harmonic, [wave(90.0 * harmonic, 1.0)])
  expect trend_of(seasons_of([bearing_in, bearing_out], seasons, motion), :bearing("in")).verdict
    == :unknown
}

test "two bearings that share a growing peak are both worse, and neither is cleared by one that holds" {
  twins = [bearing_in, Bearing { ..bearing_in, name: "in-2" }]
  series = seasons_of(twins, slipping(wearing))
  expect verdicts(series) == "worse worse {steady(5)}"
  expect trend_of(series, :bearing("in")).evidence.map(it => it.also.join(",")) == ["bearing in-2"]
  expect trend_of(series, :bearing("in-2")).evidence.map(it => it.also.join(",")) == ["bearing in"]
  expect verdicts(seasons_of(twins, slipping([0.3; 6]))) == "unknown unknown {steady(5)}"
}

test "a harmonic that two bearings share leaves them steady, unless it has crept up" {
  twins = [bearing_in, Bearing { ..bearing_in, name: "in-2" }]
  expect verdicts(seasons_of(twins, slipping([0.3; 6], 2.0))) == steady(7)
  expect verdicts(seasons_of(twins, slipping(creeping, 2.0))) == "unknown unknown {steady(5)}"
}

test "a peak that slips into another of its own bearing's windows is still steady" {
  // Twice the inner race fits from 262.05 Hz, and three times the outer from 260.23.
  seasons: List<List<Wave>> = [261.0, 261.0, 261.0, 266.0, 266.0, 266.0].map(it => [wave(it, 0.3)])
  expect verdicts(seasons_of([bearing_in], seasons)) == steady(6)
}

test "an unchanged peak that slips into another bearing's window makes neither worse" {
  lower = Bearing { ..bearing_in, name: "lower", outer: 3.5 }
  seasons: List<List<Wave>> = [90.0, 90.0, 90.0, 87.6, 87.6, 87.6].map(it => [wave(it, 0.3)])
  expect verdicts(seasons_of([bearing_in, lower], seasons)) == "unknown unknown {steady(5)}"
}

// ## Beside the train's own peaks

fn beside_shaft(shaft: [F64; 6], bearing: [F64; 6], motion: Motion = Motion {}) -> Series {
  seasons_of(
    [bearing_near],
    List.filled_by(6, at => [wave(74.25, shaft[at]), wave(75.8, bearing[at])]),
    motion,
  )
}

test "a bearing whose main frequency fits a shaft's peak is unknown" {
  series = beside_shaft([1.0; 6], [0.0; 6])
  expect verdicts(series) == "unknown {steady(5)}"
    and trend_of(series, :bearing("near")).verdict == :unknown
}

test "a loud shaft doesn't hide a bearing's growth" {
  series = beside_shaft(
    [1.0; 6],
    [0.0, 0.0, 0.0, 0.2, 0.2, 0.2],
    each(Motion {}, Motion { drift: 0.001_5 }),
  )
  expect verdicts(series) == "worse {steady(5)}"
  expect trend_of(series, :bearing("near")).evidence is [item]
    and item.amplitude.to_fixed(2) == "0.20"
    and item.also.is_empty()
}

test "nor does a loud mesh, just beyond its tolerance" {
  beside = Bearing { ..bearing_in, outer: 23.1 }
  seasons: List<List<Wave>> = [0.0, 0.0, 0.0, 0.2, 0.2, 0.2].map(it => [wave(570.8, it)])
  expect verdicts(seasons_of([beside], seasons)) == "worse {steady(5)}"
}

test "when a shaft's peak grows, it and the bearing that fits it each list the other" {
  series = beside_shaft([0.1, 0.1, 0.1, 0.3, 0.3, 0.3], [1.0; 6])
  expect verdicts(series) == "worse worse {steady(4)}"
  expect series.trend_of(:shaft(0)).evidence is [own] and own.also == ["bearing near"]
  expect trend_of(series, :bearing("near")).evidence is [item]
    and is_about(item, 0.3, 0.1)
    and item.also == ["shaft 0"]
}

test "a bearing that has risen is worse, though its peak has slipped into a shaft's" {
  seasons: List<List<Wave>> = [
    (75.8, 0.1),
    (75.8, 0.1),
    (75.8, 0.1),
    (75.8, 0.5),
    (74.25, 0.5),
    (75.8, 0.5),
  ].map(((hertz, level)) => [wave(hertz, level)])
  expect trend_of(seasons_of([bearing_near], seasons), :bearing("near")).verdict == :worse
}

test "a bearing isn't worse for a swing's having mixed it into its mesh, then or now" {
  motions = [Motion { swing: 0.001, period: 3.0 }, Motion {}]
  analyses = each(motions, [motions[1], motions[0]]).map(motion => {
    bearing_recording([Bearing { ..bearing_in, outer: 23.1 }], [wave(571.3, 0.1)], motion: motion)
  })

  expect trend_of(yearly(one_stage(), analyses), :bearing("in")).verdict == :unknown
}

test "a bearing's peak in a gear's row keeps its verdict, and lists the gear" {
  row = Bearing { name: "row", shaft: 0, outer: 23.7, inner: 7, roller: 4.3, slip_percent: 0.5 }
  (latest, verdict) = each((0.3, Verdict.steady), (0.6, Verdict.worse))
  seasons =
    [0.3, latest].map(level => [1.0, 2.0, 3.0].map(it => wave(569.25 + it * 569.25 / 97.0, level)))
  trend = trend_of(seasons_of([row], seasons), :bearing("row"))
  expect trend.verdict == verdict and trend.evidence.all(it => it.also == ["stage 1 driven gear"])
}

// ## What a recording can't vouch for

test "a bearing's peak doesn't keep a recording from being dead" {
  analyses = List.filled_by(6, at => {
    signal = signal_of([wave(88.7, 0.3)], 2_048, 61_440, 0.05, u64(at))
    analyze(one_stage(), Speed { rpm: 1_485, tolerance: 0.2 }, signal, on_one_stage([
      bearing_in,
      bearing_out,
    ]))
  })

  expect verdicts(yearly(one_stage(), analyses)) == List.filled(7, "unknown").join(" ")
}

test "a bearing that's too slow for a recording is unknown" {
  analyses =
    each([0.25, 30.0], [30.0, 0.25]).map(it => bearing_recording([bearing_out], [], seconds: it))
  expect trend_of(yearly(one_stage(), analyses), :bearing("out")).verdict == :unknown
}

test "a bearing that holds is steady while the speed swings" {
  motion = Motion { swing: 0.001_5, period: each(1.5, 3.0, 7.0) }
  expect trend_of(seasons_of([bearing_in], slipping([0.3; 6]), motion), :bearing("in")).verdict
    == :steady
}
