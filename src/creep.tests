// What a mechanic is told of a part that wears too slowly to stand out from its baseline.
import ./synthetic { train_of, usual_seasons, verdicts, wave }
import ./trends { Evidence, Series }

fn mesh_seasons(levels: [F64]) -> Series {
  usual_seasons(train_of([(23, 97)]), levels.map(level => [wave(569.25, level)]))
}

fn is_about(item: Evidence, amplitude: F64, baseline: F64) -> Bool {
  [item.amplitude / amplitude, item.baseline / baseline, item.growth * baseline / amplitude].all(
    ratio => 0.98 < ratio < 1.02
  )
}

test "a mesh that has crept up to over twice its first level is possibly worse" {
  series = mesh_seasons([1.0, 1.5, 1.8, 2.0, 2.1, 2.2])
  expect verdicts(series) == "possibly_worse steady steady steady steady"
  expect series.trend_of(:mesh(1)).evidence is [item]
    and is_about(item, 2.2, 1.0)
    and item.taken == series.times[5]
}

test "a mesh that hasn't doubled since the first season that's compared is steady" {
  expect verdicts(mesh_seasons([1.5, 1.8, 2.0, 2.1, 2.2])) == "steady steady steady steady steady"
  expect mesh_seasons([1.0, 1.4, 1.5, 1.6, 1.7, 1.8]).trend_of(:mesh(1)).verdict == :steady
}

test "an ordinary rise keeps its verdict and its baseline" {
  trend = mesh_seasons([1.0, 1.5, 1.8, 3.0, 3.0, 3.0]).trend_of(:mesh(1))
  expect trend.verdict == :worse
  expect trend.evidence is [item] and is_about(item, 3.0, 1.5)
}
