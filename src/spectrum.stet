// Breaks a signal into frequencies, and finds the peaks that stand out from its noise.
import math { tau }
import sorted
import ./fourier { Complex }
import ./signal { Signal }
import ./smears

// Frequencies are whole numbers, so that "too close together" has an exact meaning.
pub type Nanohertz = Int where 0 <= it <= max_frequency

pub const nanohertz_per_hertz = 1_000_000_000
pub const max_frequency = 1_000_000_000 * nanohertz_per_hertz

pub fn in_hertz(frequency: Nanohertz) -> F64 { F64(frequency) / F64(nanohertz_per_hertz) }

// Two vibrations are told apart if one makes over this many more cycles during the recording. The
// window spreads each over four either way, and a faint one needs two more to show beside that.
const cycles_to_distinguish = 6

// A peak has to be this many times the median around it, which random noise almost never is.
pub const peak_to_noise = 6.0

// It also has to be within 80 dB of the strongest vibration, whose side lobes are 92 dB down.
const dynamic_range = 10_000.0

// How many resolutions on each side of a frequency its noise is measured over.
const min_noise_reach = 10
const max_noise_reach = 30

// The squares of a lone vibration's unpadded bins add up to this many times the square of its top.
const window_bandwidth = 2.004_4

// The window is smooth enough to be summed in this many steps.
const window_steps = 64

// The noise beneath a range of frequencies is measured over at most this many bins.
const max_noise_bins = 8_192

// Amplitudes are those of a sine wave, in the samples' own unit, and a power is the square of one.
// `amplitude` is a peak's height, while `power` is all that's under it, which is more if it's
// broad. `noise` is the median nearby.
pub data Peak { frequency: Nanohertz, amplitude: F64, power: F64, noise: F64 }

// A power that was measured through noise, which may have put it off by up to `margin`.
pub data Leftover { power: F64, margin: F64 }

pub fn Leftover.least(self) -> F64 { max(@power - @margin, 0.0) }

pub fn Leftover.most(self) -> F64 { @power + @margin }

// What a frequency with no peak may still have. Noise alone could hide a vibration of up to
// `threshold` there, and `most` is higher if there are signs of a faint smear.
pub data Noise { threshold: F64, most: F64 }

// `sharp` is the most that a vibration could be there if it weren't smeared.
pub fn Noise.of(sharp: F64, leftover: Leftover) -> Noise {
  Noise { threshold: max(sharp, leftover.margin.sqrt()), most: max(sharp, leftover.most().sqrt()) }
}

pub type Spectrum {
  bins: List<Complex>,
  amplitudes: List<F64>,
  is_in_peak: List<Bool>,
  leakage_limit: F64,
  nyquist: Nanohertz,
  pub readonly resolution: Nanohertz,
  pub readonly peaks: List<Peak> = [],  // Strongest first.
}

// `tolerance` is the fraction of its frequency that a vibration may move by.
pub fn Spectrum.of(take signal: Signal, tolerance: F64 = 0.0) -> Spectrum {
  Signal { sample_rate, samples } = take signal
  rate = sample_rate.units * (nanohertz_per_hertz / 1_000)
  resolution = (cycles_to_distinguish * rate).ceil_div(samples.size)
  bins = fourier.bins_of(windowed(samples))
  amplitudes = bins.map(bin => bin.magnitude())
  strongest = amplitudes.max() else panic("a transform has bins")
  is_in_peak = List.filled(bins.size, false)
  leakage_limit = strongest / dynamic_range
  var spectrum = Spectrum {
    bins,
    amplitudes,
    is_in_peak,
    leakage_limit,
    nyquist: rate / 2,
    resolution,
  }

  spectrum.find_peaks(tolerance)
  spectrum
}

// Removes the sensor's offset, tapers both ends, and scales the samples so that the transform gives
// amplitudes.
fn windowed(take samples: List<F64>) -> List<F64> {
  weights = List.filled_by(samples.size, at => blackman_harris(F64(at) / F64(samples.size)))
  total_weight = math.sum(weights)
  offset = math.dot(samples, weights) / total_weight
  for at, weight in weights {
    samples[at] = (samples[at] - offset) * weight * 2.0 / total_weight
  }

  samples
}

fn blackman_harris(position: F64) -> F64 {
  first = (tau * position).cos()
  second = 2.0 * first * first - 1.0
  third = 2.0 * first * second - first
  0.35875 - 0.48829 * first + 0.14128 * second - 0.01168 * third
}

// Whether the lack of a peak here means anything. Any lower, the harmonics of a knock are so
// crowded that they can pass for noise. Any higher, a vibration blurs into its own mirror image.
pub fn Spectrum.can_hear(self, frequency: Nanohertz) -> Bool {
  not @is_too_low(frequency) and not @is_too_high(frequency)
}

pub fn Spectrum.is_too_low(self, frequency: Int) -> Bool { frequency < 2 * @resolution }

pub fn Spectrum.is_too_high(self, frequency: Int) -> Bool { frequency > @nyquist - @resolution }

// Returns the amplitude that a vibration needs at this frequency to count as a peak.
pub fn Spectrum.threshold(self, frequency: Nanohertz) -> F64 {
  require @can_hear(frequency)

  max(peak_to_noise * median(@surroundings(@bin_at(frequency))), @leakage_limit)
}

// Returns the highest amplitude within `reach` of a frequency, whether or not it's a peak.
pub fn Spectrum.highest(self, frequency: Nanohertz, reach: Nanohertz) -> F64 {
  require @can_hear(frequency)

  (middle, half) = (@bin_at(frequency), @bin_at(reach))
  bins = @amplitudes[max(middle - half, 0)..min(middle + half + 1, @amplitudes.size)]
  bins.max() else panic("a frequency that's heard has a bin")
}

// Returns the same, of just the bins that belong to no peak.
pub fn Spectrum.highest_outside_peaks(self, frequency: Nanohertz, reach: Int) -> F64 {
  (middle, half) = (@bin_at(frequency), @bin_at(reach))
  var highest = 0.0
  for bin in max(middle - half, 0)..min(middle + half + 1, @amplitudes.size) {
    if not @is_in_peak[bin] { highest = max(highest, @amplitudes[bin]) }
  }

  highest
}

fn Spectrum.find_peaks(edit self, tolerance: F64) {
  for bin in 1..@amplitudes.size - 1 {
    if @is_summit(bin) and @stands_out(bin) { @add_peak(bin, median(@surroundings(bin))) }
  }

  // A wide smear is its own surroundings, so its summits are held against the noise beyond it.
  for smear in smears.find(@amplitudes, tolerance, @bin_at(@resolution)) {
    for bin in smear.start..min(smear.end, @amplitudes.size - 1) {
      is_new = @is_summit(bin) and not @is_in_peak[bin]
      if is_new and @amplitudes[bin] > peak_to_noise * smear.noise { @add_peak(bin, smear.noise) }
    }
  }

  // Below this are only a sensor's drift and what's left of its offset.
  lowest = @resolution / 2
  @peaks.retain(peak => peak.frequency >= lowest)
  @peaks.sort_by(peak => -peak.amplitude)
}

fn Spectrum.is_summit(self, bin: Int) -> Bool {
  height = @amplitudes[bin]
  @amplitudes[bin - 1] < height and height >= @amplitudes[bin + 1] and height > @leakage_limit
}

fn Spectrum.stands_out(self, bin: Int) -> Bool {
  height = @amplitudes[bin]

  // Counting is much faster than finding the median, and most summits are only noise.
  around = @surroundings(bin)
  around.count(amplitude => amplitude * peak_to_noise < height) > around.size / 2
}

// Finds the top between the bins, by fitting a parabola to the logarithms of three of them.
fn Spectrum.add_peak(edit self, bin: Int, noise: F64) {
  height = @amplitudes[bin]

  // Beside a lone vibration, a bin is always over 0.4 of the summit. A lower one is where two
  // cancel, and would make the parabola overshoot.
  left = max(@amplitudes[bin - 1] / height, 0.4).ln()
  right = max(@amplitudes[bin + 1] / height, 0.4).ln()
  shift = if left == right { 0.0 } else { (left - right) / (2.0 * (left + right)) }
  frequency = ((F64(bin) + shift) * @bin_width()).to_int() else panic("amplitudes are finite")
  amplitude = height * ((right - left) * shift / 4.0).exp()
  power = @claim_slopes(bin)
  @peaks.push(Peak { frequency, amplitude, power, noise })
}

// Gives a summit the bins that slope down from it, and returns their power.
fn Spectrum.claim_slopes(edit self, summit: Int) -> F64 {
  var start = summit, end = summit + 1
  while start > 0 and @amplitudes[start - 1] < @amplitudes[start] { start -= 1 }
  while end < @amplitudes.size and @amplitudes[end] <= @amplitudes[end - 1] { end += 1 }

  var total = 0.0
  for bin in start..end {
    if not @is_in_peak[bin] { total += @amplitudes[bin].powi(2) }
    @is_in_peak[bin] = true
  }

  total / @bins_per_vibration()
}

// Returns the power within `reach` of a frequency that's in no peak, and is more than the noise's.
pub fn Spectrum.leftover(self, frequency: Nanohertz, reach: Int) -> Leftover {
  (middle, half) = (@bin_at(frequency), @bin_at(reach))
  var total = 0.0, count = 0.0
  for bin in max(middle - half, 0)..min(middle + half + 1, @amplitudes.size) {
    if @is_in_peak[bin] { continue }
    total += @amplitudes[bin].powi(2)
    count += 1.0
  }

  var around = List<F64>()
  width = max(8 * half, min_noise_reach * @bin_at(@resolution))
  (start, end) = (max(middle - width, 0), min(middle + width + 1, @amplitudes.size))
  for bin in start..end by (2 * width).ceil_div(max_noise_bins) {
    if not @is_in_peak[bin] { around.push(@amplitudes[bin]) }
  }

  if around.is_empty() {
    return Leftover { power: 0.0, margin: total / @bins_per_vibration() }
  }

  // Other faint smears may lift the median, so the noise's mean power is taken from its quartile.
  sorted.select_nth(edit around, around.size / 4, (a, b) => a < b)
  noise = around[around.size / 4].powi(2) / (4.0 / 3.0).ln() / @bins_per_vibration()
  excess = total / @bins_per_vibration() - count * noise

  // This is three standard deviations, of the noise in the range and of its measured level.
  variance = 2.0 * count * @bins_per_vibration() + 4.0 * count * count / F64(around.size)
  Leftover { power: max(excess, 0.0), margin: 3.0 * noise * variance.sqrt() }
}

// A beat is partial if a peak on the opposite side cancels some of it, and masked if louder
// vibrations beat at about the same rate.
pub type Beat = present | partial | absent | masked

// A real neighbor makes a beat as deep as its amplitude, and one on the opposite side adds its own.
// The margins around that are judgments, which the drawn tests in src/seasons.tests bear out.
//
// A swing may leave this share of the depth, and noise may add this many times itself.
const swing_beat_share = 0.1
const beat_to_noise = 4.0

// But however faint the neighbor is, this share is nearer to a real beat than to none.
const real_beat_share = 0.5

// Over this many times the depth is more than the neighbor and an equal opposite could make.
const masking_factor = 3.0

// Under this share of the depth that both sides should make, they've partly canceled.
const whole_beat_share = 0.8

// The wider of the two ranges that a beat is measured over has this many side peaks on each side.
const far_side_peaks = 3

// Two vibrations beat, so that the signal swells and fades at the rate that's between them. A speed
// that swings at that rate gives the same two peaks, but others too, which cancel the beat.
pub fn Spectrum.beat(self, strong: Peak, weak: Peak) -> Beat {
  (middle, gap) = (@bin_at(strong.frequency), @bin_at((strong.frequency - weak.frequency).abs()))

  // A range that takes in only some of a neighbor's side peaks shows a beat, so two are tried.
  (near, far) =
    (@beat_size(middle, gap, reach: gap), @beat_size(middle, gap, reach: far_side_peaks * gap))
  depth = min(near, far) / strong.amplitude
  of_swing = swing_beat_share * weak.amplitude + beat_to_noise * weak.noise
  if depth < min(of_swing, real_beat_share * weak.amplitude) { return :absent }
  if depth > masking_factor * weak.amplitude { return :masked }
  opposite = @amplitudes.get(2 * middle - @bin_at(weak.frequency)) else return :present
  is_lessened =
    opposite > peak_to_noise * weak.noise and depth < whole_beat_share * (weak.amplitude + opposite)
  if is_lessened { :partial } else { :present }
}

// Of the peaks within `reach` bins of the middle, adds up the products of those `gap` bins apart.
fn Spectrum.beat_size(self, middle: Int, gap: Int, reach: Int) -> F64 {
  half = reach + @bin_at(@resolution)
  (start, end) = (max(middle - half, 0), min(middle + half + 1, @bins.size))
  total = math.dot(@amplitudes[start..end], @amplitudes[start..end])
  cycles = F64(gap * cycles_to_distinguish) * @bin_width() / F64(@resolution)
  var beat = window_beat(cycles).times(Complex { re: -total, im: 0.0 })
  for bin in start + gap..end {
    beat = beat.plus(@bins[bin].times(@bins[bin - gap].conjugate()))
  }

  beat.magnitude() / @bins_per_vibration()
}

// The window's own swell and fade looks like a beat of a few cycles. Returns the share of any
// signal's power that this puts at so many cycles.
fn window_beat(cycles: F64) -> Complex {
  var beat = Complex { re: 0.0, im: 0.0 }, total = 0.0
  if cycles > F64(2 * cycles_to_distinguish) { return beat }
  for step in 0..window_steps {
    position = F64(step) / F64(window_steps)
    (weight, angle) = (blackman_harris(position).powi(2), -tau * cycles * position)
    beat = beat.plus(Complex { re: weight * angle.cos(), im: weight * angle.sin() })
    total += weight
  }

  Complex { re: beat.re / total, im: beat.im / total }
}

// The reach narrows near zero, where noise climbs steeply and distant bins would understate it.
fn Spectrum.surroundings(self, bin: Int) -> [F64] {
  step = @bin_at(@resolution)
  reach = bin.clamp(min_noise_reach * step, max_noise_reach * step)
  @amplitudes[max(bin - reach, 0)..min(bin + reach + 1, @amplitudes.size)]
}

fn Spectrum.bin_width(self) -> F64 { F64(@nyquist) / F64(@amplitudes.size - 1) }

fn Spectrum.bins_per_vibration(self) -> F64 {
  window_bandwidth * F64(@resolution) / F64(cycles_to_distinguish) / @bin_width()
}

fn Spectrum.bin_at(self, frequency: Int) -> Int {
  (F64(frequency) / @bin_width()).round().to_int() else panic("a bin has a width")
}

// Of an even number of values, it's the higher of the middle two.
pub fn median(values: [F64]) -> F64 {
  require not values.is_empty()

  var arranged = copy values
  sorted.select_nth(edit arranged, values.size / 2, (a, b) => a < b)
  arranged[values.size / 2]
}
