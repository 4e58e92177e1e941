// The samples of one recording.

pub const bytes_per_sample = 4
pub const max_samples = 1 << 22

// With fewer, there are too few frequencies to tell a peak from the noise around it.
const min_samples = 128

pub type SampleCount = Int where min_samples <= it <= max_samples

pub type Thousandths = Decimal(3)
pub type SampleRate = Thousandths where 1 <= it <= 1_000_000  // In samples a second.

pub data Signal { sample_rate: SampleRate, samples: List<F64> }
  where min_samples <= samples.size <= max_samples
