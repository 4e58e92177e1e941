// What a mechanic is told of a part that wears too slowly to stand out from its baseline.
import ./analysis { analyze }
import ./spectrum { in_hertz }
import ./suspects
import ./synthetic { between, Take, train_of, usual_seasons, verdicts, wave, yearly }
import ./trends { Evidence, Series }

fn mesh_seasons(levels: [F64]) -> Series {
  usual_seasons(train_of([(23, 97)]), levels.map(level => [wave(569.25, level)]))
}

fn is_about(item: Evidence, amplitude: F64, baseline: F64) -> Bool {
  [item.amplitude / amplitude, item.baseline / baseline, item.growth * baseline / amplitude].all(
    ratio => 0.98 < ratio < 1.02
  )
}

test "a mesh that has crept up to over twice its first level is possibly worse" {
  series = mesh_seasons([1.0, 1.5, 1.8, 2.0, 2.1, 2.2])
  expect verdicts(series) == "possibly_worse steady steady steady steady"
  expect series.trend_of(:mesh(1)).evidence is [item]
    and is_about(item, 2.2, 1.0)
    and item.taken == series.times[5]
}

test "a mesh that hasn't doubled since the first season that's compared is steady" {
  expect verdicts(mesh_seasons([1.5, 1.8, 2.0, 2.1, 2.2])) == "steady steady steady steady steady"
  expect mesh_seasons([1.0, 1.4, 1.5, 1.6, 1.7, 1.8]).trend_of(:mesh(1)).verdict == :steady
}

test "an ordinary rise keeps its verdict and its baseline" {
  trend = mesh_seasons([1.0, 1.5, 1.8, 3.0, 3.0, 3.0]).trend_of(:mesh(1))
  expect trend.verdict == :worse
  expect trend.evidence is [item] and is_about(item, 3.0, 1.5)
}

// Each has a level, and a way of being recorded.
type Seasons = List<(u8, Take)> where 4 <= it.size <= 9

test "a peak that has plainly doubled since it was first its part's own is never steady" (
  pick: u8,
  seasons: Seasons,
) {
  all_tones = train_of([(6, 19)])
  audible = all_tones.filter(tone => in_hertz(tone.frequency(1_500)) < 230.0)
  tone = audible[Int(pick) % audible.size]
  analyses = List.filled_by(seasons.size, at => {
    (drawn, made) = seasons[at]
    level = if at == 0 {
      1.0
    } else if at == seasons.size - 1 {
      2.2
    } else {
      between(1.5, 2.2, drawn)
    }

    signal = made.signal([wave(in_hertz(tone.frequency(1_500)), level)], 512, made.motion())
    analyze(all_tones, made.speed(1_500), signal)
  })

  was_its_own = suspects.find(all_tones, analyses[0]).any(found => {
    found.part == "{tone.part}"
      and found.evidence.any(item => item.cause == tone.cause and item.also.is_empty())
  })

  expect yearly(all_tones, analyses).trend_of(tone.part).verdict != :steady or not was_its_own
}
