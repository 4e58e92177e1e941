// Says which tones a train's parts should have, for the claims in tones.stet. None of this runs,
// and it spells out its own numbers so that a slip in the code's can't change both.
import ./bearing { Bearing, Figure }
import ./ratio { Ratio }
import ./tones { Part, Tone }
import ./train { Stage }

// What a part turns with, and how it vibrates. Its tones are at 1 to 3 times `beats` cycles for
// each turn of its shaft, and a gear's are 1 or 2 cycles to either side of those.
pub spec data Rhythm { shaft: Ratio, beats: Int, is_gear: Bool }

// Returns none if the train has no such shaft, mesh or gear.
pub spec fn rhythm_of(part: Part, stages: [Stage], ratios: [Ratio]) -> Rhythm? {
  match part {
    :shaft(n) => Rhythm { shaft: try ratios.get(n), beats: 1, is_gear: false }
    :mesh(n) => Rhythm {
      shaft: try ratios.get(n - 1),
      beats: (try stages.get(n - 1)).driver,
      is_gear: false,
    }
    :driver(n) => Rhythm {
      shaft: try ratios.get(n - 1),
      beats: (try stages.get(n - 1)).driver,
      is_gear: true,
    }
    :driven(n) => Rhythm {
      shaft: try ratios.get(n),
      beats: (try stages.get(n - 1)).driven,
      is_gear: true,
    }
    :bearing(_) => none
  }
}

pub spec fn Rhythm.has(self, harmonic: Int, sideband: Int) -> Bool {
  1 <= harmonic <= 3
    and -2 <= sideband <= 2
    and (sideband != 0) == @is_gear
    and harmonic * @beats + sideband >= 1
}

// Whether a tone is exactly at this harmonic and sideband, and is only main if it should be.
pub spec fn is_at(tone: Tone, rhythm: Rhythm, harmonic: Int, sideband: Int) -> Bool {
  tone.order.numerator.value()
      == rhythm.shaft.numerator.value() * (harmonic * rhythm.beats + sideband)
    and tone.order.denominator.value() == rhythm.shaft.denominator.value()
    and tone.is_main == (harmonic == 1 and -1 <= sideband <= 1)
}

pub spec fn is_tone_of(tone: Tone, rhythm: Rhythm) -> Bool {
  any harmonic in 1..=3 {
    any sideband in -2..=2 {
      rhythm.has(harmonic, sideband) and is_at(tone, rhythm, harmonic, sideband)
    }
  }
}

pub spec fn has_all_tones(tones: [Tone], part: Part, rhythm: Rhythm) -> Bool {
  every harmonic in 1..=3 {
    every sideband in -2..=2 { has_tone(tones, part, rhythm, harmonic, sideband) }
  }
}

pub spec fn has_tone(
  tones: [Tone],
  part: Part,
  rhythm: Rhythm,
  harmonic: Int,
  sideband: Int,
) -> Bool {
  if rhythm.has(harmonic, sideband) {
    any tone in tones {
      tone.part == part and is_at(tone, rhythm, harmonic, sideband)
    }
  }
}

pub proof fn appending_keeps_tones(first: [Tone], second: [Tone]) {
  claim every part: Part {
    every rhythm: Rhythm {
      if has_all_tones(first, part, rhythm) or has_all_tones(second, part, rhythm) {
        has_all_tones(first + second, part, rhythm)
      }
    }
  }
}

// Whether a tone is this bearing's, is exactly at this harmonic of one of its figures, has its
// slip, and is only main if it should be.
pub spec fn is_fault_of(
  tone: Tone,
  bearing: Bearing,
  shaft: Ratio,
  figure: Figure,
  harmonic: Int,
) -> Bool {
  tone.part is :bearing(name)
    and name == bearing.name
    and tone.order.numerator.value() == shaft.numerator.value() * (harmonic * figure.units)
    and tone.order.denominator.value() == shaft.denominator.value() * 1_000
    and tone.slip == bearing.slip_percent
    and tone.is_main == (harmonic == 1)
}

pub spec fn has_faults(tones: [Tone], bearing: Bearing, shaft: Ratio, figure: Figure) -> Bool {
  every harmonic in 1..=3 {
    any tone in tones { is_fault_of(tone, bearing, shaft, figure, harmonic) }
  }
}
