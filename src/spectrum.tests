import ./synthetic { between, Motion, signal_of, wave, Wave }

// The signal lasts a second, so its resolution is 6 Hz.
fn clean_peaks(waves: [Wave], count: Int) -> List<Peak> {
  Spectrum.of(signal_of(waves, rate: count, count: count, noise: 0.0)).peaks
}

test "a lone vibration gives one accurate peak" (at: u8, phase: u8, extra: u8) {
  count = 128 + Int(extra)
  hertz = between(5.0, F64(count) / 2.0 - 5.0, at)
  peaks = clean_peaks([Wave { hertz, amplitude: 3.0, phase: F64(phase) }], count)
  expect peaks.size == 1
  expect (in_hertz(peaks[0].frequency) - hertz).abs() < 0.01
  expect (peaks[0].amplitude - 3.0).abs() < 0.02
}

test "a vibration 70 dB down shows from one resolution away" (at: u8, gap: u8, phase: u8) {
  loud = between(100.0, 101.0, at)
  faint = loud + each(-1.0, 1.0) * (F64(cycles_to_distinguish) + between(0.0, 3.0, gap))
  waves = [wave(loud, 1.0), Wave { hertz: faint, amplitude: 0.000_3, phase: F64(phase) }]
  peaks = clean_peaks(waves, each(512, 600))
  expect peaks.size == 2
  expect (in_hertz(peaks[1].frequency) - faint).abs() < 1.0
}

test "a faint vibration whose phase joins it to its neighbor's skirt still shows" {
  loud = between(100.0, 101.0, 42)
  faint = Wave { hertz: loud + F64(cycles_to_distinguish), amplitude: 0.000_3, phase: 166.0 }
  expect clean_peaks([wave(loud, 1.0), faint], 512).size == 2
}

test "noise has no peaks, even with an offset and a drift" {
  var noisy = signal_of([], noise: 1.0, seed: u64(each(0..20)))
  for at in 0..noisy.samples.size { noisy.samples[at] += 500.0 + F64(at) / 1_000.0 }
  expect Spectrum.of(noisy).peaks.is_empty()
}

test "a vibration is found above the threshold, and not well below it" {
  threshold = Spectrum.of(signal_of([], noise: 1.0)).threshold(300 * nanohertz_per_hertz)
  expect threshold < 0.3
  expect Spectrum.of(signal_of([wave(300.0, 1.5 * threshold)], noise: 1.0)).peaks.size == 1
  expect Spectrum.of(signal_of([wave(300.0, 0.5 * threshold)], noise: 1.0)).peaks.is_empty()
}

test "a slow shaft's crowded harmonics aren't taken for noise" {
  waves = [wave(5.5, 1.0), wave(11.0, 1.0), wave(16.5, 1.0), wave(24.0, 1.0)]
  expect clean_peaks(waves, each(1_024, 1_025, 1_500)).size == 4
}

test "a knock is found at the slowest rate that can be heard" {
  count = each(2_048, 2_049, 3_000)
  silence = Spectrum.of(signal_of([], rate: count, count: count))
  var hertz = 1
  while not silence.can_hear(hertz * nanohertz_per_hertz) { hertz += 1 }
  harmonics = List.filled_by(40, at => wave(F64(hertz * (at + 1)), 1.0))
  expect clean_peaks(harmonics, count).size == 40
}

test "a vibration's peaks hold its power, however widely it's smeared" {
  motion = each(Motion {}, Motion { drift: 0.05 }, Motion { swing: 0.05, period: 20.0 })
  signal = signal_of([wave(each(300.0, 485.0), 3.0)], 1_024, each(32_768, 33_000), motion: motion)
  expect (Spectrum.of(signal, 0.05).peaks.sum(peak => peak.power) - 9.0).abs() < 0.05
}

test "noise that slopes, or rises to a broad resonance, isn't a smear" {
  // Each sample gets these shares of the two before it.
  (last, second) = each((0.0, 0.0), (0.9, 0.0), (-0.9, 0.0), (0.0, -0.7))
  var noisy = signal_of([], count: 32_768)
  for at in 2..noisy.samples.size {
    noisy.samples[at] += last * noisy.samples[at - 1] + second * noisy.samples[at - 2]
  }

  expect Spectrum.of(noisy, each(0.002, 0.02, 1.0)).peaks.is_empty()
}

test "a smear that's too thin for a peak is left over" {
  signal = signal_of([wave(300.0, 0.1)], 1_024, 65_536, 1.0, motion: Motion { drift: 0.02 })
  heard = Spectrum.of(signal, 0.02)
  leftover = heard.leftover(300 * nanohertz_per_hertz, 6 * nanohertz_per_hertz)
  expect heard.peaks.is_empty() and leftover.least() < 0.01 < leftover.most() < 0.03
}

test "a vibration beats with its sidebands, and not with the side peaks of a swing" {
  swung = Spectrum.of(signal_of([wave(300.0, 1.0)], motion: Motion { swing: 0.01, period: 0.1 }))
  expect swung.beat(swung.peaks[0], swung.peaks[1]) == :absent

  waves = [wave(300.0, 1.0), wave(290.0, 0.15), wave(310.0, each(0.0, 0.15))]
  steady = Spectrum.of(signal_of(waves))
  expect steady.beat(steady.peaks[0], steady.peaks[1]) == :present
}
