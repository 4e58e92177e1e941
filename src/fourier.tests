import random

// The transform's definition, for one bin.
fn plain_bin(samples: [F64], cycles_per_sample: F64) -> Complex {
  var re = 0.0, im = 0.0
  for at, sample in samples {
    re += sample * (tau * cycles_per_sample * F64(at)).cos()
    im -= sample * (tau * cycles_per_sample * F64(at)).sin()
  }

  Complex { re, im }
}

fn expect_plain_answer(samples: [F64]) {
  found = bins_of(samples)
  padded_size = 2 * (found.size - 1)
  expect samples.size <= padded_size <= max(2, 2 * samples.size - 1)
  for bin, value in found {
    expect value.minus(plain_bin(samples, F64(bin) / F64(padded_size))).magnitude() < 1e-6
  }
}

test "the transform matches its definition on short inputs" (samples: List<i16>) {
  expect_plain_answer(samples.map(sample => F64(sample)))
}

test "the transform matches its definition on each side of a power of two" {
  var rng = random.new(1)
  expect_plain_answer(List.filled_by(each(511, 512, 513), _ => rng.normal()))
}
