import ./analysis { analyze, Speed }
import ./signal { Signal }
import ./synthetic { between, mill_tones, names, signal_of, wave, Wave }
import ./train { Stage }

const exact_speed = Speed { rpm: 1_500, tolerance: 0 }

fn suspects_in(signal: Signal, speed: Speed = exact_speed) -> List<Suspect> {
  find(mill_tones(), analyze(mill_tones(), speed, signal))
}

test "noise names nobody" {
  expect suspects_in(signal_of([], seed: u64(each(0..10)))).is_empty()
}

test "sidebands single out one gear of a mesh, and the strongest suspect comes first" {
  waves = [wave(25.0, 0.1), wave(575.0, 1.0), wave(569.072, 0.3), wave(580.928, 0.4)]
  found = suspects_in(signal_of(waves, count: 65_536))
  expect names(found) == ["stage 1 mesh", "stage 1 driven gear", "shaft 0"]
  expect found.all(it => not it.ambiguous)
  expect found[1].evidence.map(it => it.cause) == ["1x mesh + 1x shaft 1", "1x mesh - 1x shaft 1"]

  strongest = found[1].evidence[0]
  expect strongest.expected_hz == 580.9278
  expect (strongest.peak_hz - 580.928).abs() < 0.001 and (strongest.amplitude - 0.4).abs() < 0.002
}

test "a short recording names both of two parts that a long one tells apart" {
  waves = [wave(112.629, 1.0)]
  expect names(suspects_in(signal_of(waves, count: 32_768))) == ["stage 2 mesh"]

  found = suspects_in(signal_of(waves, count: 8_192))
  expect names(found) == ["stage 2 driven gear", "stage 2 mesh"]
  expect found.all(it => it.ambiguous)
  expect found.map(it => it.evidence[0].also.join(",")) == ["stage 2 mesh", "stage 2 driven gear"]
}

test "no recording tells an idler's two meshes apart" {
  idler = tones.tones_of([Stage { driver: 20, driven: 37 }, Stage { driver: 37, driven: 61 }])
  found = find(idler, analyze(idler, exact_speed, signal_of([wave(500.0, 1.0)], count: 65_536)))
  expect names(found) == ["stage 1 mesh", "stage 2 mesh"]
}

test "a speed that's off by more than its tolerance leaves the peak unexplained" {
  signal = signal_of([wave(575.0 * 1.003, 1.0)], count: 32_768)
  expect names(suspects_in(signal, Speed { rpm: 1_500, tolerance: 0.4 })) == ["stage 1 mesh"]

  strict = analyze(mill_tones(), Speed { rpm: 1_500, tolerance: 0.2 }, signal)
  expect find(mill_tones(), strict).is_empty() and strict.unexplained_count == 1
}

test "parts that are too slow or too fast for a recording are unheard" {
  heard = analyze(mill_tones(), exact_speed, signal_of([], rate: 1_000, count: 4_000))
  expect unheard_parts(mill_tones(), heard) == [:shaft(2), :driver(1), :driven(1), :mesh(1)]
}

type FewTeeth = Int where 1 <= it <= 40

// This works out the frequencies afresh, so that it checks the whole way from teeth to names.
test "of any two vibrating parts, both are named, however near they are and whatever their phases" (
  teeth: [FewTeeth; 4],
  first: u8,
  second: u8,
  phase: u8,
  balance: u8,
) {
  middle = 5.0 * F64(teeth[0]) / F64(teeth[1])
  last = middle * F64(teeth[2]) / F64(teeth[3])
  sources = [
    ("shaft 0", 5.0),
    ("shaft 1", middle),
    ("shaft 2", last),
    ("stage 1 mesh", 5.0 * F64(teeth[0])),
    ("stage 2 mesh", last * F64(teeth[3])),
    ("stage 1 driver gear", 5.0 * F64(teeth[0]) + 5.0),
    ("stage 2 driven gear", middle * F64(teeth[2]) - last),
  ].filter(((_, hertz)) => 3.0 < hertz < 250.0)
  (loud, faint) = (sources[Int(first) % sources.size], sources[Int(second) % sources.size])
  waves = [
    wave(loud.1, 1.0),
    Wave { hertz: faint.1, amplitude: between(0.01, 0.9, balance), phase: F64(phase) },
  ]

  all_tones = tones.tones_of([
    Stage { driver: teeth[0], driven: teeth[1] },
    Stage { driver: teeth[2], driven: teeth[3] },
  ])
  signal = signal_of(waves, rate: 512, count: 1_500, noise: 0.001)
  found = find(all_tones, analyze(all_tones, Speed { rpm: 300, tolerance: 0 }, signal))
  expect names(found).has(loud.0) and names(found).has(faint.0)
  for item in found.flat_map(it => copy it.evidence) {
    expect item.also.all(other => names(found).has(other))
  }
}

expect [0.0, 0.000_123_456, 1.0, 987_654.0].map(it => rounded(it))
  == [0.0, 0.000_123_5, 1.0, 987_700.0]
