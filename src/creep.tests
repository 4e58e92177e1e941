// What a mechanic is told of a part that wears too slowly to stand out from its baseline.
import ./analysis { analyze, Speed }
import ./series { Series }
import ./spectrum { in_hertz }
import ./suspects
import ./synthetic {
  between, compared, is_about, mesh_seasons, mill_tones, motor_hertz, Season, signal_of,
  six_seasons, Take, train_of, verdicts, wave, yearly,
}
import ./verdict { Verdict }

test "a mesh that has crept up to over twice its first level is possibly worse" {
  series = compared(mesh_seasons([1.0, 1.5, 1.8, 2.0, 2.1, 2.2]))
  expect verdicts(series) == "possibly_worse steady steady steady steady"
  expect series.trend_of(:mesh(1)).evidence is [item]
    and is_about(item, 2.2, 1.0)
    and item.taken == series.times[5]
}

test "a mesh that hasn't doubled since the first season that's compared is steady" {
  expect verdicts(compared(mesh_seasons([1.5, 1.8, 2.0, 2.1, 2.2])))
    == "steady steady steady steady steady"
  expect compared(mesh_seasons([1.0, 1.4, 1.5, 1.6, 1.7, 1.8])).trend_of(:mesh(1)).verdict
    == :steady
}

test "an ordinary rise keeps its verdict and its baseline" {
  trend = compared(mesh_seasons([1.0, 1.5, 1.8, 3.0, 3.0, 3.0])).trend_of(:mesh(1))
  expect trend.verdict == :worse
  expect trend.evidence is [item] and is_about(item, 3.0, 1.5)

  // It rose in the fifth season, and has only crept up in the sixth.
  fell_back = compared(mesh_seasons([1.0, 1.5, 1.8, 2.0, 3.0, 2.2])).trend_of(:mesh(1))
  expect fell_back.verdict == :possibly_worse
  expect fell_back.evidence is [rise] and is_about(rise, 3.0, 1.5)
}

test "only the latest recording is held against the first level" {
  expect compared(mesh_seasons([1.0, 1.5, 1.8, 2.2, 2.2, 1.9])).trend_of(:mesh(1)).verdict
    == :steady
}

test "a part that's worse by one frequency also has evidence of another's creep" {
  seasons = six_seasons([
    (motor_hertz, [0.1, 0.1, 0.1, 0.3, 0.3, 0.3]),
    (2.0 * motor_hertz, [1.0, 1.5, 1.8, 2.0, 2.1, 2.2]),
  ])

  trend = compared(seasons).trend_of(:shaft(0))
  expect trend.verdict == :worse
  expect trend.evidence is [rise, creep] and is_about(rise, 0.3, 0.1) and is_about(creep, 2.2, 1.0)
}

// Each season is the second mesh's level, and the seconds that it's recorded for. It takes over 4.4
// to tell that mesh from its driven gear's sidebands.
fn mill_seasons(seasons: [(F64, Int)]) -> Series {
  yearly(
    mill_tones(),
    seasons.map(((level, seconds)) => {
      signal = signal_of([wave(112.629, level)], 512, 512 * seconds)
      analyze(mill_tones(), Speed { rpm: 1_500, tolerance: 0.2 }, signal)
    }),
  )
}

test "a season with no peak, or a shared one, doesn't set the first level" {
  oldest = each((0.0, 8), (0.5, 2), (9.0, 2))
  crept = [1.0, 1.6, 1.6, 1.6, 1.7, 1.7, 1.8, 1.8, 1.9, 2.0, 2.1, 2.2].map(level => (level, 8))
  trend = mill_seasons([oldest] + crept).trend_of(:mesh(2))
  expect trend.verdict == :possibly_worse
  expect trend.evidence is [item] and is_about(item, 2.2, 1.0)
}

test "a part is unknown if its first peak may have been a hum's" {
  first = Season { mesh: 0.4, hums: [wave(570.0, 1.0)] }
  trend = compared([first] + List.filled(5, Season { mesh: 1.0 })).trend_of(:mesh(1))
  expect trend.verdict == :unknown and trend.evidence.is_empty()
}

test "a part is unknown if noise could hide a doubling of its first level" {
  (first_level, expected) = each((0.01, Verdict.unknown), (1.0, Verdict.steady))
  analyses = [first_level, 1.0, 1.0, 1.0, 0.0, 0.0, 0.0].map(level => {
    noise = if level == 0.0 { 0.5 } else { 0.01 }
    signal = signal_of([wave(25.0, level), wave(575.0, 1.0)], noise: noise)
    analyze(mill_tones(), Speed { rpm: 1_500, tolerance: 0.2 }, signal)
  })

  expect yearly(mill_tones(), analyses).trend_of(:shaft(0)).verdict == expected
}

// Each has a level, and a way of being recorded.
type Seasons = List<(u8, Take)> where 4 <= it.size <= 9

test "a peak that has plainly doubled since it was first its part's own is never steady" (
  pick: u8,
  seasons: Seasons,
) {
  all_tones = train_of([(6, 19)])
  audible = all_tones.filter(tone => in_hertz(tone.frequency(1_500)) < 230.0)
  tone = audible[Int(pick) % audible.size]
  analyses = List.filled_by(seasons.size, at => {
    (drawn, made) = seasons[at]
    level = if at == 0 {
      1.0
    } else if at == seasons.size - 1 {
      2.2
    } else {
      between(1.5, 2.2, drawn)
    }

    signal = made.signal([wave(in_hertz(tone.frequency(1_500)), level)], 512, made.motion())
    analyze(all_tones, made.speed(1_500), signal)
  })

  was_its_own = suspects.find(all_tones, analyses[0]).any(found => {
    found.part == "{tone.part}"
      and found.evidence.any(item => item.cause == tone.cause and item.also.is_empty())
  })

  expect yearly(all_tones, analyses).trend_of(tone.part).verdict != :steady or not was_its_own
}
