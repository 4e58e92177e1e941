// What a mechanic is told when a recording can't vouch for a part.
import ./analysis { Analysis, analyze, Speed }
import ./signal { Signal }
import ./suspects { unheard_parts }
import ./synthetic { mill_tones, Motion, signal_of, wave, Wave }
import ./tones { Part, Tone }
import ./trends { Series, Verdict }

fn verdict_from(all_tones: [Tone], part: Part, analyses: List<Analysis>) -> Verdict {
  times = List.filled_by(analyses.size, at => Moment.epoch() + 24h * at)
  Series { tones: copy all_tones, times, analyses }.trend_of(part).verdict
}

fn mill_verdict(part: Part, speed: Speed, signals: [Signal]) -> Verdict {
  verdict_from(mill_tones(), part, signals.map(signal => analyze(mill_tones(), speed, signal)))
}

// ## Near half the sample rate

test "a mesh isn't cleared when a fast motor may have carried it out of hearing" {
  speed = Speed { rpm: 1_500, tolerance: 2 }
  before = signal_of([wave(575.0, 1.0)], rate: 1_160)
  after = signal_of([wave(575.0, 3.0)], rate: 1_160, motion: Motion { offset: 0.015 })
  expect mill_verdict(:mesh(1), speed, [before, after]) == :unknown
  expect mill_verdict(:mesh(1), speed, [after, before]) == :unknown
  expect unheard_parts(mill_tones(), analyze(mill_tones(), speed, after)).has(:mesh(1))
}

test "a mesh isn't worse for having been partly canceled by its mirror image" {
  waves = [Wave { hertz: 575.0, amplitude: 1.0, phase: F64(each(0..16)) / 5.0 }]
  signals = [signal_of(waves, rate: 1_151, count: 1_024), signal_of(waves)]
  expect mill_verdict(:mesh(1), Speed { rpm: 1_500, tolerance: 0 }, signals) == :unknown
}
