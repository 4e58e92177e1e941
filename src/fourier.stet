// The fast Fourier transform of real samples.
import math { tau }

pub data Complex { re: F64, im: F64 }

pub fn Complex.plus(self, other: Complex) -> Complex {
  Complex { re: @re + other.re, im: @im + other.im }
}

fn Complex.minus(self, other: Complex) -> Complex {
  Complex { re: @re - other.re, im: @im - other.im }
}

pub fn Complex.times(self, other: Complex) -> Complex {
  Complex { re: @re * other.re - @im * other.im, im: @re * other.im + @im * other.re }
}

pub fn Complex.conjugate(self) -> Complex { Complex { re: @re, im: -@im } }

pub fn Complex.magnitude(self) -> F64 { (@re * @re + @im * @im).sqrt() }

// The point that is `steps / steps_per_turn` of a turn clockwise around the unit circle.
fn rotation(steps: Int, steps_per_turn: Int) -> Complex {
  angle = -tau * F64(steps) / F64(steps_per_turn)
  Complex { re: angle.cos(), im: angle.sin() }
}

// Pads the samples with zeros to a power of two, and returns their transform at evenly spaced
// frequencies, from zero to half the sample rate, with both ends included.
pub fn bins_of(samples: [F64]) -> List<Complex> {
  var size = 1
  while 2 * size < samples.size { size *= 2 }

  // Packing two real samples into each complex one halves the work.
  var packed = List.filled(size, Complex { re: 0.0, im: 0.0 })
  for at, sample in samples {
    if at % 2 == 0 { packed[at / 2].re = sample } else { packed[at / 2].im = sample }
  }

  transform(edit packed, rotation_table(size))
  unscramble(edit packed)
  List.filled_by(size + 1, bin => unpacked(packed, bin))
}

// For each power of two n below `size`, items n..2n are the n steps of half a turn. So each level
// of the transform reads its own rotations in order.
fn rotation_table(size: Int) -> List<Complex> {
  half = size / 2
  var rotations = List.filled(size, Complex { re: 1.0, im: 0.0 })
  for step in 0..half { rotations[half + step] = rotation(step, size) }
  for at in reverse 1..half { rotations[at] = rotations[2 * at] }
  rotations
}

// Leaves the bins in bit-reversed order. Going depth first keeps most of the work in the cache.
fn transform(edit points: [Complex], rotations: [Complex]) {
  claim terminates

  half = points.size / 2
  for at in 0..half {
    (early, late) = (points[at], points[half + at])
    points[at] = early.plus(late)
    points[half + at] = early.minus(late).times(rotations[half + at])
  }

  if half > 1 {
    // allow(deep-input): each level halves the points.
    transform(edit points[..half], rotations)
    transform(edit points[half..], rotations)
  }
}

fn unscramble(edit bins: [Complex]) {
  var reversed = 0
  for at in 1..bins.size {
    // Add one to `reversed`, carrying from its top bit down.
    var bit = bins.size / 2
    while reversed >= bit {
      reversed -= bit
      bit /= 2
    }

    reversed += bit
    if at < reversed { bins.swap(at, reversed) }
  }
}

// A bin and its mirror image give the transforms of the even samples and of the odd ones.
fn unpacked(packed: [Complex], bin: Int) -> Complex {
  (own, mirror) = (packed[bin % packed.size], packed[(packed.size - bin) % packed.size])
  even = Complex { re: own.re + mirror.re, im: own.im - mirror.im }
  odd = Complex { re: own.im + mirror.im, im: mirror.re - own.re }
  doubled = even.plus(odd.times(rotation(bin, 2 * packed.size)))
  Complex { re: doubled.re / 2.0, im: doubled.im / 2.0 }
}
