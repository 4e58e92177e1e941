// Makes up recordings for the other tests.
import math { tau }
import random
import ./signal { Signal, Thousandths }
import ./tones { Tone }
import ./train { Stage }

pub data Wave { hertz: F64, amplitude: F64, phase: F64 = 0.0 }

pub fn wave(hertz: F64, amplitude: F64) -> Wave { Wave { hertz, amplitude } }

// How the motor's speed moves, in fractions of the speed that's given. It drifts in a straight line
// from `drift` below `offset` to as far above, and swings either way once in each `period` seconds.
pub data Motion {
  offset: F64 = 0.0,
  drift: F64 = 0.0,
  swing: F64 = 0.0,
  period: F64 = 7.0,
  phase: F64 = 0.0,
}

// Returns how long the motor would take at the given speed to turn as far as it has by now.
fn Motion.even_seconds(self, now: F64, length: F64) -> F64 {
  swung = @swing * @period / tau * (@phase.cos() - (tau * now / @period + @phase).cos())
  now + @offset * now + @drift * now * (now / length - 1.0) + swung
}

pub fn signal_of(
  waves: [Wave],
  rate: Int = 4_096,
  count: Int = 8_192,
  noise: F64 = 0.01,
  seed: u64 = 1,
  motion: Motion = Motion {},
) -> Signal {
  var rng = random.new(seed)
  samples = List.filled_by(count, at => {
    seconds = motion.even_seconds(F64(at) / F64(rate), F64(count) / F64(rate))
    noise * rng.normal()
      + math.sum_of(waves, it => it.amplitude * (tau * it.hertz * seconds + it.phase).sin())
  })

  Signal { sample_rate: Thousandths.units(1_000 * rate), samples }
}

// Spreads a generated number over a range.
pub fn between(low: F64, high: F64, drawn: u8) -> F64 { low + (high - low) * F64(drawn) / 255.0 }

// At 1,500 rpm, its shafts turn at 25, 5.928 and 1.357 Hz, and its teeth mesh at 575 and 112.6 Hz.
pub fn mill_tones() -> List<Tone> {
  tones.tones_of([Stage { driver: 23, driven: 97 }, Stage { driver: 19, driven: 83 }])
}

pub fn encoded(samples: [F64]) -> List<u8> {
  var bytes = List<u8>()
  for sample in samples { bytes.put_le32(F32(sample).bits()) }
  bytes
}
