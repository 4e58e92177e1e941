// What a mechanic is told of a part whose frequency a hum fitted at another speed.
import ./synthetic { all_five, compared, Season, verdicts, wave, Wave }
import ./tones { Rpm }

// The mains fits twice the motor's speed in the first `fast` seasons, which run at 1,497 rpm.
fn beside_mains(fast: Int, levels: [F64; 6], phase: F64 = 0.0) -> List<Season> {
  List.filled_by(6, at => {
    rpm: Rpm = if at < fast { 1_497 } else { 1_485 }
    Season {
      rpm,
      waves: [wave(49.5, levels[at])],
      hums: [Wave { hertz: 50.0, amplitude: 1.0, phase }],
    }
  })
}

test "a hum is no baseline for a shaft's own peak" {
  series = compared(beside_mains(3, [0.0, 0.0, 0.0, 0.1, 0.4, 1.2]))
  expect series.trend_of(:shaft(0)).verdict == :unknown
  expect verdicts(series) == "unknown steady steady steady steady"
}

test "nor is it a first level" {
  seasons = beside_mains(1, [0.1, 0.1, 0.16, 0.18, 0.2, 0.23], each(3.0, 1.5, 0.0))
  trend = compared(seasons).trend_of(:shaft(0))
  expect trend.verdict == :possibly_worse and trend.evidence is [item] and 2.2 < item.growth < 2.4
}

test "a shaft that's silent beside a hum is steady, and so is one whose own peak has held" {
  seasons = each(beside_mains(3, [0.0; 6]), beside_mains(1, [0.1; 6], 3.0))
  expect verdicts(compared(seasons)) == all_five("steady")
}
