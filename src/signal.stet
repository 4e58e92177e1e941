// The samples of one recording.
import math
import ./rejection { Rejection }

pub const bytes_per_sample = 4
pub const max_samples = 1 << 22

// With fewer, there are too few frequencies to tell a peak from the noise around it.
const min_samples = 128

// A sensor has dropped out if one stretch's standard deviation is over this many times another's.
const dropout_factor = 5.0
const stretches_in_recording = 10

pub type SampleCount = Int where min_samples <= it <= max_samples

pub type Thousandths = Decimal(3)
pub type SampleRate = Thousandths where 1 <= it <= 1_000_000  // In samples a second.

pub data Signal { sample_rate: SampleRate, samples: List<F64> }
  where min_samples <= samples.size <= max_samples

// Reads samples that are little-endian 32-bit floats.
pub fn Signal.decode(sample_rate: SampleRate, bytes: [u8]) -> Signal {
  samples = List.filled_by(bytes.size / bytes_per_sample, at => {
    F64(F32.from_bits(bytes.le32(at * bytes_per_sample) else panic("the sample is in range")))
  })

  if not samples.all(sample => sample.is_finite()) { fail Rejection.not_finite }

  // A dead sensor's recording would pass for a perfect gearbox.
  if samples.all(sample => sample == samples[0]) { fail Rejection.flat }
  Signal { sample_rate, samples }
}

// Whether the sensor seems to have been lost for a tenth of the recording, beginning at any sample.
pub fn Signal.drops_out(self) -> Bool {
  length = @samples.size / stretches_in_recording

  // A large offset would swamp the sums.
  offset = math.sum(@samples) / F64(@samples.size)
  var sum = 0.0, squares = 0.0, quietest = F64.infinity(), loudest = 0.0
  for at, sample in @samples {
    entering = sample - offset
    leaving = if at < length { 0.0 } else { @samples[at - length] - offset }
    sum += entering - leaving
    squares += entering * entering - leaving * leaving
    if at + 1 < length { continue }

    variance = (squares - sum * sum / F64(length)) / F64(length)
    quietest = min(quietest, variance)
    loudest = max(loudest, variance)
  }

  dropout_factor.powi(2) * quietest < loudest
}
