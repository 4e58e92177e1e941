// What a mechanic is told of a part whose frequency a hum fitted at another speed.
import ./bearing { Bearing }
import ./signal { Thousandths }
import ./synthetic {
  all_of, between, compared, mesh_and_motor, Motion, scaled, Season, verdicts, wave, Wave,
}
import ./tones { Part, Rpm }

// The mains fits twice the motor's speed in the first `fast` seasons, which run at 1,497 rpm.
fn beside_mains(fast: Int, levels: [F64; 6], phase: F64 = 0.0) -> List<Season> {
  List.filled_by(6, at => {
    rpm: Rpm = if at < fast { 1_497 } else { 1_485 }
    Season {
      ..mesh_and_motor,
      rpm,
      waves: [wave(49.5, levels[at])],
      hums: [Wave { hertz: 50.0, amplitude: 1.0, phase }],
    }
  })
}

test "a hum is no baseline for a shaft's own peak" {
  series = compared(beside_mains(3, [0.0, 0.0, 0.0, 0.1, 0.4, 1.2]))
  expect series.trend_of(:shaft(0)).verdict == :unknown
  expect verdicts(series) == "unknown steady steady steady steady"
}

test "a hum is no first level for a shaft's own peak" {
  seasons = beside_mains(1, [0.1, 0.1, 0.16, 0.18, 0.2, 0.23], each(3.0, 1.5, 0.0))
  trend = compared(seasons).trend_of(:shaft(0))
  expect trend.verdict == :possibly_worse and trend.evidence is [item] and 2.2 < item.growth < 2.4
}

test "a shaft that's silent beside a hum is steady, and so is one whose own peak has held" {
  seasons = each(beside_mains(3, [0.0; 6]), beside_mains(1, [0.1; 6], 3.0))
  expect verdicts(compared(seasons)) == all_of(5, :steady)
}

test "a hum is found though just one of many seasons shows it" {
  (fast, slow) = (beside_mains(6, [0.0; 6])[0], beside_mains(0, [0.0; 6])[0])
  seasons = List.filled(12, fast) + [slow] + List.filled(12, fast)
  expect compared(seasons).trend_of(:shaft(0)).verdict == :unknown
}

test "a hum that comes back onto a shaft's frequency isn't growth" {
  seasons = beside_mains(2, [0.1; 6])[..3] + beside_mains(6, [0.1; 6])[..3]
  expect compared(seasons).trend_of(:shaft(0)).verdict == :unknown
}

test "a mistyped speed doesn't make a hum of the mesh in other seasons" {
  mistyped = Season { ..mesh_and_motor, rpm: 1_480, motion: Motion { offset: 5.0 / 1_480.0 } }
  seasons = List.filled(2, mesh_and_motor) + [mistyped] + List.filled(3, mesh_and_motor)
  expect verdicts(compared(seasons)) == all_of(5, :steady)
}

test "a change of speed that puts the mesh where its sideband was doesn't make a hum of it" {
  before = Season { ..mesh_and_motor, waves: [wave(563.381, 0.3), wave(575.119, 0.3)] }
  expect verdicts(compared([before, Season { ..before, rpm: 1_500.309 }])) == all_of(5, :steady)
}

// ## Drawn seasons

const racing = Bearing {
  name: "in",
  shaft: 0,
  outer: 4.4,
  inner: 6.6,
  roller: 5.2,
  slip_percent: 0.5,
}

// The frequencies are as at 1,485 rpm.
table Fitted | hertz: F64 {
  motor      | 24.75
  harmonic   | 49.5
  sideband   | 575.118
  mesh       | 569.25
  bearing    | 108.9
}

fn Fitted.part(self) -> Part {
  match self {
    :motor | :harmonic => :shaft(0)
    :sideband => :driven(1)
    :mesh => :mesh(1)
    :bearing => :bearing("in")
  }
}

// The hum fits the part in the seasons that are `fast`, which run from 1.5% to 4% faster. Each
// season's hum is up to a quarter louder or fainter.
data History { fitted: Fitted, fast: [Bool; 3], faster: u8, hums: [u8; 6], drift: i8 }

fn History.seasons(self, hum: F64, levels: [F64; 6]) -> List<Season> {
  speed_up = between(1.015, 1.04, @faster)
  List.filled_by(6, at => {
    is_fast = at < 3 and @fast[at]
    Season {
      mesh: if @fitted is :mesh { 0.0 } else { 1.0 },
      motor: if @fitted is :motor { 0.0 } else { 0.2 },
      waves: [wave(@fitted.hertz, levels[at])],
      hums: [wave(@fitted.hertz * speed_up, hum * between(0.75, 1.25, @hums[at]))],
      rpm: Thousandths.units((1_485_000.0 * if is_fast { speed_up } else { 1.0 }).to_int_clamped()),
      motion: Motion { drift: F64(@drift) / 128_000.0 },
    }
  })
}

test "whichever seasons a hum fitted it in, a part whose own peak has doubled is never steady" (
  history: History,
  first: u8,
) {
  set_time_limit(120s)

  // It's at its first level until a season has shown that, and then creeps up.
  level = scaled(0.05, 0.3, first)
  var levels = [level, level, level, 1.4 * level, 1.8 * level, 2.2 * level]
  for at in 1..3 {
    if history.fast[..at].has(false) { levels[at] = 1.6 * level }
  }

  series = compared(history.seasons(1.0, levels), [racing])
  expect series.trend_of(history.fitted.part()).verdict != :steady
}

// That test would pass if every hum left its neighbor unknown.
test "a part whose own peak has held is steady, though a much fainter hum was once inside it" (
  history: History,
) {
  set_time_limit(120s)
  series = compared(History { ..history, drift: 0 }.seasons(0.05, [1.0; 6]), [racing])
  expect series.trend_of(history.fitted.part()).verdict == :steady
}
