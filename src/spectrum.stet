// Breaks a signal into frequencies, and finds the peaks that stand out from its noise.
import math { tau }
import sorted
import ./fourier
import ./signal { Signal }

// Frequencies are whole numbers, so that "too close together" has an exact meaning.
pub type Nanohertz = Int where 0 <= it <= max_frequency

pub const nanohertz_per_hertz = 1_000_000_000
pub const max_frequency = 1_000_000_000 * nanohertz_per_hertz

pub fn in_hertz(frequency: Nanohertz) -> F64 { F64(frequency) / F64(nanohertz_per_hertz) }

// Two vibrations are told apart if one makes over this many more cycles during the recording. The
// window spreads each over four either way, and a faint one needs two more to show beside that.
const cycles_to_distinguish = 6

// A peak has to be this many times the median around it, which random noise almost never is.
const peak_to_noise = 6.0

// It also has to be within 80 dB of the strongest vibration, whose side lobes are 92 dB down.
const dynamic_range = 10_000.0

// How many resolutions on each side of a frequency its noise is measured over.
const min_noise_reach = 10
const max_noise_reach = 30

// Amplitudes are those of a sine wave, in the samples' own unit. `noise` is the median nearby.
pub data Peak { frequency: Nanohertz, amplitude: F64, noise: F64 }

pub type Spectrum {
  amplitudes: List<F64>,
  leakage_limit: F64,
  nyquist: Nanohertz,
  pub readonly resolution: Nanohertz,
}

pub fn Spectrum.of(take signal: Signal) -> Spectrum {
  Signal { sample_rate, samples } = take signal
  rate = sample_rate.units * (nanohertz_per_hertz / 1_000)
  resolution = (cycles_to_distinguish * rate).ceil_div(samples.size)
  amplitudes = fourier.magnitudes(windowed(samples))
  strongest = amplitudes.max() else panic("a transform has bins")
  Spectrum { amplitudes, leakage_limit: strongest / dynamic_range, nyquist: rate / 2, resolution }
}

// Removes the sensor's offset, tapers both ends, and scales the samples so that the transform gives
// amplitudes.
fn windowed(take samples: List<F64>) -> List<F64> {
  weights = List.filled_by(samples.size, at => blackman_harris(F64(at) / F64(samples.size)))
  total_weight = math.sum(weights)
  offset = math.dot(samples, weights) / total_weight
  for at, weight in weights {
    samples[at] = (samples[at] - offset) * weight * 2.0 / total_weight
  }

  samples
}

fn blackman_harris(position: F64) -> F64 {
  first = (tau * position).cos()
  second = 2.0 * first * first - 1.0
  third = 2.0 * first * second - first
  0.35875 - 0.48829 * first + 0.14128 * second - 0.01168 * third
}

// Whether the lack of a peak here means anything. Any lower, the harmonics of a knock are so
// crowded that they can pass for noise. Any higher, a vibration blurs into its own mirror image.
pub fn Spectrum.can_hear(self, frequency: Nanohertz) -> Bool {
  2 * @resolution <= frequency <= @nyquist - @resolution
}

// Returns the amplitude that a vibration needs at this frequency to count as a peak.
pub fn Spectrum.threshold(self, frequency: Nanohertz) -> F64 {
  require @can_hear(frequency)

  max(peak_to_noise * median(@surroundings(@bin_at(frequency))), @leakage_limit)
}

// Returns the peaks, strongest first.
pub fn Spectrum.peaks(self) -> List<Peak> {
  var peaks = List<Peak>()
  for bin in 1..@amplitudes.size - 1 {
    if @is_peak(bin) { peaks.push(@measure_peak(bin)) }
  }

  // Below this are only a sensor's drift and what's left of its offset.
  peaks.retain(peak => peak.frequency >= @resolution / 2)
  peaks.sorted_by(peak => -peak.amplitude)
}

fn Spectrum.is_peak(self, bin: Int) -> Bool {
  height = @amplitudes[bin]
  is_summit = @amplitudes[bin - 1] < height and height >= @amplitudes[bin + 1]
  if not is_summit or height <= @leakage_limit { return false }

  // Counting is much faster than finding the median, and most summits are only noise.
  around = @surroundings(bin)
  around.count(amplitude => amplitude * peak_to_noise < height) > around.size / 2
}

// Finds the top between the bins, by fitting a parabola to the logarithms of three of them.
fn Spectrum.measure_peak(self, bin: Int) -> Peak {
  height = @amplitudes[bin]

  // Beside a lone vibration, a bin is always over 0.4 of the summit. A lower one is where two
  // cancel, and would make the parabola overshoot.
  left = max(@amplitudes[bin - 1] / height, 0.4).ln()
  right = max(@amplitudes[bin + 1] / height, 0.4).ln()
  shift = if left == right { 0.0 } else { (left - right) / (2.0 * (left + right)) }
  frequency = ((F64(bin) + shift) * @bin_width()).to_int() else panic("amplitudes are finite")
  amplitude = height * ((right - left) * shift / 4.0).exp()
  Peak { frequency, amplitude, noise: median(@surroundings(bin)) }
}

// The reach narrows near zero, where noise climbs steeply and distant bins would understate it.
fn Spectrum.surroundings(self, bin: Int) -> [F64] {
  step = @bin_at(@resolution)
  reach = bin.clamp(min_noise_reach * step, max_noise_reach * step)
  @amplitudes[max(bin - reach, 0)..min(bin + reach + 1, @amplitudes.size)]
}

fn Spectrum.bin_width(self) -> F64 { F64(@nyquist) / F64(@amplitudes.size - 1) }

fn Spectrum.bin_at(self, frequency: Nanohertz) -> Int {
  (F64(frequency) / @bin_width()).round().to_int() else panic("a bin has a width")
}

// Of an even number of values, it's the higher of the middle two.
pub fn median(values: [F64]) -> F64 {
  require not values.is_empty()

  var arranged = copy values
  sorted.select_nth(edit arranged, values.size / 2, (a, b) => a < b)
  arranged[values.size / 2]
}
