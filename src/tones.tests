import ./spectrum { in_hertz }
import ./train { Stages }

fn hertz_of(stages: [Stage], part: Part) -> List<F64> {
  tones_of(stages).filter(tone => tone.part == part).map(tone => in_hertz(tone.frequency(1_500)))
}

test "each part's tones follow from the tooth counts" {
  stages = [Stage { driver: 20, driven: 100 }, Stage { driver: 16, driven: 80 }]
  expect hertz_of(stages, :shaft(0)) == [25.0, 50.0, 75.0]
  expect hertz_of(stages, :shaft(2)) == [1.0, 2.0, 3.0]
  expect hertz_of(stages, :mesh(1)) == [500.0, 1_000.0, 1_500.0]
  expect hertz_of(stages, :mesh(2)) == [80.0, 160.0, 240.0]
  expect hertz_of(stages, :driver(2))[..5] == [70.0, 75.0, 85.0, 90.0, 150.0]
  expect hertz_of(stages, :driven(2))[..5] == [78.0, 79.0, 81.0, 82.0, 158.0]
}

test "a worm's tones are all above zero" {
  expect hertz_of([Stage { driver: 1, driven: 40 }], :driver(1)).min() == 25.0
}

test "tones rise at any speed, and every part has a main one" (stages: Stages, rpm: Rpm) {
  tones = tones_of(stages)
  expect tones.map(tone => tone.frequency(rpm)).is_sorted()
  expect parts_of(tones.filter(tone => tone.is_main)).size == 4 * stages.size + 1
}

test "no two parts of the longest train have one name" {
  parts = parts_of(tones_of(List.filled(12, Stage { driver: 20, driven: 30 })))
  expect Set.of(parts.map(part => "{part}")).size == 4 * 12 + 1
}

test "a train that speeds up absurdly doesn't overflow" {
  tones = tones_of(List.filled(12, Stage { driver: 10_000, driven: 1 }))
  expect tones[tones.size - 1].frequency(1_000_000) == max_frequency
}

test "a bearing is looked for at 1 to 3 times each of its figures, on its own shaft" {
  out = Bearing { name: "out", shaft: 1, outer: 6.12, inner: 8.88, roller: 5.25 }
  found = bearing_tones_of([Stage { driver: 20, driven: 80 }], [out])
  expect found.all(tone => "{tone.part}" == "bearing out" and tone.slip == 2)
  expect found.map(tone => "{tone.cause} {spectrum.in_hertz(tone.frequency(2_400))}") == [
    "1x outer race 61.2",
    "2x outer race 122.4",
    "3x outer race 183.6",
    "1x inner race 88.8",
    "2x inner race 177.6",
    "3x inner race 266.4",
    "1x roller 52.5",
    "2x roller 105",
    "3x roller 157.5",
  ]
  expect found.filter(tone => tone.is_main).map(tone => tone.cause)
    == ["1x outer race", "1x inner race", "1x roller"]
}
