// What a mechanic is told of the parts that a broken gear's far sidebands fall on.
import ./analysis { analyze, Speed }
import ./spectrum { in_hertz, Spectrum }
import ./suspects { Suspect }
import ./synthetic { compared, Motion, Season, signal_of, Take, train_of, wave, Wave }

const pinion: Text = "stage 1 driver gear"
const wheel: Text = "stage 1 driven gear"

// The wheel's third and sixth sidebands are the pinion's first and second.
const three_to_one = [(20, 60)]

// A mesh, and vibrations at these multiples of `spacing` from it.
fn with_sidebands(mesh: F64, spacing: F64, places: [Int]) -> List<Wave> {
  [wave(mesh, 1.0)] + places.map(place => wave(mesh + F64(place) * spacing, 0.3))
}

fn both_sides(count: Int) -> List<Int> {
  List.filled_by(2 * count, at => if at < count { at - count } else { at - count + 1 })
}

fn checked(teeth: [(Int, Int)], season: Season) -> List<Suspect> {
  suspects.find(train_of(teeth), season.analyzed(teeth: teeth))
}

fn suspect_in(named: [Suspect], part: Str) -> Suspect? { named.first_where(it => it.part == part) }

fn named_alone(named: [Suspect]) -> List<Text> {
  named.filter(it => not it.ambiguous).map(it => it.part).sorted()
}

test "a pinion isn't named alone by its wheel's third and sixth sidebands" {
  named = checked(three_to_one, Season { waves: with_sidebands(495.0, 8.25, both_sides(6)) })
  found = suspect_in(named, pinion) else panic("it isn't named")
  expect found.ambiguous
  expect found.evidence.map(it => it.also.join(",")) == List.filled(4, wheel)
  expect named_alone(named) == [wheel, "stage 1 mesh"]
}

test "a pinion that's worse by its wheel's sidebands has the wheel in its evidence" {
  seasons = [0, 6].map(count => Season { waves: with_sidebands(495.0, 8.25, both_sides(count)) })
  series = compared(seasons, teeth: three_to_one)
  expect series.trend_of(:driven(1)).verdict == :worse
  expect series.trend_of(:driver(1)).verdict == :worse
  expect series.trend_of(:driver(1)).evidence.map(it => it.also.join(",")) == List.filled(4, wheel)
}

test "a pinion's own sidebands don't name its wheel" {
  named = checked(three_to_one, Season { waves: with_sidebands(495.0, 24.75, both_sides(1)) })
  expect named_alone(named) == [pinion, "stage 1 mesh"]
  expect suspect_in(named, wheel) is none
}

test "a pinion's sidebands are its own beyond the end of its wheel's row" {
  waves = with_sidebands(569.25, 569.25 / 97.0, both_sides(2))
    + [wave(569.25 - 24.75, 0.3), wave(569.25 + 24.75, 0.3)]
  named = checked([(23, 97)], Season { waves })
  expect named_alone(named) == [wheel, pinion, "stage 1 mesh"]
}

// Returns each of the pinion's peaks that may be the wheel's, by its cause.
fn shared_causes(named: [Suspect]) -> List<Text> {
  found = suspect_in(named, pinion) else panic("it isn't named")
  found.evidence.filter(it => it.also.has(wheel)).map(it => it.cause).sorted()
}

test "a row ends at its first missing peak, whatever is on the mesh's other side" {
  (missing, side) = (each(1, 2, 4, 5, 7), each(-1, 1))
  places = both_sides(8).filter(place => place != side * missing)
  named = checked(three_to_one, Season { waves: with_sidebands(495.0, 8.25, places) })
  expected = [-2, -1, 1, 2]
    .filter(place => 3 * place * side < missing)
    .map(place => "1x mesh {if place < 0 { "-" } else { "+" }} {place.abs()}x shaft 0")
  expect shared_causes(named) == expected.sorted()
}

test "a row around one of a mesh's frequencies says nothing of another's" {
  waves = with_sidebands(495.0, 24.75, [1]) + with_sidebands(990.0, 8.25, [1, 2, 3])
  named = checked(three_to_one, Season { waves })
  expect shared_causes(named) == ["2x mesh + 1x shaft 0"]
  expect named_alone(named).has(pinion)
}

test "at an even speed, a wide tolerance doesn't fill a gap in a row" {
  waves = with_sidebands(569.25, 569.25 / 97.0, [1, 2]) + [wave(569.25 + 24.75, 0.3)]
  named = checked([(23, 97)], Season { waves, noise: 0.01, tolerance: 1.5 })
  expect shared_causes(named).is_empty()
}

test "a pinion's peak between two of its wheel's is its own" {
  waves = with_sidebands(569.25, 569.25 / 103.0, both_sides(8)) + [wave(569.25 + 24.75, 0.3)]
  expect named_alone(checked([(23, 103)], Season { waves })).has(pinion)
}

test "a row is followed however far, to the parts of other stages" {
  // The second mesh is at the first wheel's 31st sideband below.
  waves = with_sidebands(495.0, 8.25, both_sides(31))
  named = checked([(20, 60), (29, 71)], Season { waves })
  found = suspect_in(named, "stage 2 mesh") else panic("it isn't named")
  expect found.ambiguous and found.evidence.all(item => item.also.has(wheel))
}

test "what a swing throws from a wheel's far sideband isn't the pinion's alone" {
  motion = Motion { swing: 0.001_9, period: 1.1 }
  waves = with_sidebands(717.75, 717.75 / 77.0, both_sides(3))
  named = checked([(29, 77)], Season { waves, motion })
  expect suspect_in(named, pinion)?.ambiguous == true
}

test "a pinion that creeps up in its wheel's row keeps its verdict, and lists the wheel" {
  row = with_sidebands(495.0, 8.25, [1, 2, 3])
  seasons = [1.0, 1.5, 1.8, 2.0, 2.1, 2.2].map(level => {
    Season { waves: row.map(it => wave(it.hertz, level * it.amplitude)) }
  })

  trend = compared(seasons, teeth: three_to_one).trend_of(:driver(1))
  expect trend.verdict == :possibly_worse
  expect trend.evidence.map(it => it.also.join(",")) == [wheel]
}

type Pinion = Int where 17 <= it <= 30
type Wheel = Int where 50 <= it <= 110
type SidebandCount = Int where 3 <= it <= 12

// Two stages, whose motor is at 200 rpm. The first one's wheel, or the second one's pinion, has
// sidebands below, above or on both sides of one of its mesh's first two frequencies.
data Damage {
  teeth: [(Pinion, Wheel); 2],
  is_wheel: Bool,
  is_harmonic: Bool,
  count: SidebandCount,
  sides: Sides,
}

type Sides = below | above | both

fn expect_no_other_blamed(damage: Damage, made: Take) {
  all_tones = train_of(damage.teeth.map(((driver, driven)) => (Int(driver), Int(driven))))
  shaft = 200.0 / 60.0 * F64(damage.teeth[0].0) / F64(damage.teeth[0].1)
  (gear, mesh, teeth) = if damage.is_wheel {
    (wheel, "stage 1 mesh", damage.teeth[0].1)
  } else {
    ("stage 2 driver gear", "stage 2 mesh", damage.teeth[1].0)
  }

  places = both_sides(damage.count).filter(place => {
    damage.sides != if place < 0 { :above } else { :below }
  })

  cycles = if damage.is_harmonic { 2 * teeth } else { teeth }
  signal = made.signal(with_sidebands(F64(cycles) * shaft, shaft, places), 512, made.motion())

  // Each peak has to stand out from the rest, so a wide crowd of them can leave a gap in the row.
  peaks = Spectrum.of(signal, F64(made.speed(200).tolerance.units) / 100_000.0).peaks
  found_places = peaks.map(it => {
    in_hertz(it.frequency) / (1.0 + made.motion().offset) / shaft - F64(cycles)
  })

  if not places.all(place => found_places.any(it => (it - F64(place)).abs() < 0.25)) { return }
  for found in suspects.find(all_tones, analyze(all_tones, made.speed(200), signal)) {
    if found.part == gear or found.part == mesh { continue }
    expect found.ambiguous
    expect found.evidence.all(item => item.also.has(gear) or item.also.has(mesh))
  }
}

test "a broken gear's sidebands never send a mechanic to another part alone" (
  damage: Damage,
  made: Take,
) {
  expect_no_other_blamed(damage, made)
}

test "a train can be analyzed though its last shaft is slower than a nanohertz" {
  all_tones = train_of(List.filled(12, (1, 8)))
  signal = signal_of([wave(1.6, 1.0), wave(25.0, 1.0)], motion: Motion { swing: each(0.0, 0.2) })
  heard = analyze(all_tones, Speed { rpm: 1_500, tolerance: 100 }, signal)
  expect suspect_in(suspects.find(all_tones, heard), "shaft 12")?.ambiguous == true
}
