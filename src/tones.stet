// The frequencies at which each part of a train would vibrate.
import ./bearing { Bearing, Figure, SlipPercent }
import ./ratio { Factor, Ratio }
import ./rhythms { has_all_tones, has_faults, has_tone, is_fault_of, is_tone_of, Rhythm, rhythm_of }
import ./signal { Thousandths }
import ./spectrum { max_frequency, Nanohertz, nanohertz_per_hertz }
import ./state { Name }
import ./train { Stage, Teeth }

const harmonics = 3
const sidebands: [Int] = [-2, -1, 1, 2]

pub type Rpm = Thousandths where 0 < it <= 1_000_000

// A mesh and its two gears have the number of their stage.
pub type Part = shaft(Int) | mesh(Int) | driver(Int) | driven(Int) | bearing(Name)

pub Part is Shown {
  fn text(self) -> Text {
    match self {
      :shaft(number) => "shaft {number}"
      :mesh(stage) => "stage {stage} mesh"
      :driver(stage) => "stage {stage} driver gear"
      :driven(stage) => "stage {stage} driven gear"
      :bearing(name) => "bearing {name}"
    }
  }
}

// Returns the shaft that a part turns with. For a mesh, that's its driver's, and a bearing's name
// doesn't tell.
pub fn Part.turns_with(self) -> Part? {
  match self {
    :shaft(number) | :driven(number) => :shaft(number)
    :mesh(stage) | :driver(stage) => :shaft(stage - 1)
    :bearing(_) => none
  }
}

pub data Tone {
  part: Part,
  order: Ratio,           // Its cycles for each turn of the motor.
  cause: Text,            // Such as "2x mesh - 1x shaft 0".
  is_main: Bool,          // A part can't be cleared unless its main tones were heard.
  sideband: Int = 0,      // For a gear, the multiple of its shaft's speed that it's above the mesh.
  slip: SlipPercent = 0,  // For a bearing, how far from `order` it may be.
}

// Returns every tone of a train's shafts, gears and meshes, lowest first. That order is the same at
// any motor speed.
pub fn tones_of(stages: [Stage]) -> List<Tone> {
  // Each tone is one that its part should have, and no part lacks any.
  claim every tone in result {
    rhythm_of(tone.part, stages, train.shaft_ratios(stages)) is some(rhythm)
      and is_tone_of(tone, rhythm)
  }

  claim every part: Part {
    if rhythm_of(part, stages, train.shaft_ratios(stages)) is some(rhythm) {
      has_all_tones(result, part, rhythm)
    }
  }

  ratios = train.shaft_ratios(stages)
  var tones = harmonic_tones(:shaft(0), ratios[0], 1, "rotation")
  for input, stage in stages {
    invariant every tone in tones {
      rhythm_of(tone.part, stages, ratios) is some(rhythm) and is_tone_of(tone, rhythm)
    }

    invariant every part: Part {
      if part.number() <= input and rhythm_of(part, stages, ratios) is some(rhythm) {
        has_all_tones(tones, part, rhythm)
      }
    }

    added = stage_tones(input + 1, stage, ratios[input], ratios[input + 1])
    proof rhythms.appending_keeps_tones(tones, added)
    tones.append(added)
  }

  tones.sort_with((a, b) => a.order.is_less_than(b.order))
  tones
}

spec fn Part.number(self) -> Int {
  match self {
    :shaft(n) | :mesh(n) | :driver(n) | :driven(n) => n
    :bearing(_) => 0
  }
}

fn stage_tones(number: Int, stage: Stage, input: Ratio, output: Ratio) -> List<Tone> {
  spec mesh = Rhythm { shaft: input, beats: stage.driver, is_gear: false }
  spec driver = Rhythm { shaft: input, beats: stage.driver, is_gear: true }
  spec driven = Rhythm { shaft: output, beats: stage.driven, is_gear: true }
  spec shaft = Rhythm { shaft: output, beats: 1, is_gear: false }
  claim has_all_tones(result, :mesh(number), mesh)
    and has_all_tones(result, :driver(number), driver)
  claim has_all_tones(result, :driven(number), driven)
    and has_all_tones(result, :shaft(number), shaft)

  var tones = harmonic_tones(:mesh(number), input, stage.driver, "mesh")
  tones.append(gear_tones(:driver(number), stage.driver, number - 1, input))
  tones.append(gear_tones(:driven(number), stage.driven, number, output))
  tones.append(harmonic_tones(:shaft(number), output, 1, "rotation"))
  tones
}

fn harmonic_tones(part: Part, shaft_ratio: Ratio, beats: Teeth, name: Str) -> List<Tone> {
  spec rhythm = Rhythm { shaft: shaft_ratio, beats, is_gear: false }
  claim every tone in result { tone.part == part and is_tone_of(tone, rhythm) }
  claim has_all_tones(result, part, rhythm)

  List.filled_by(harmonics, at => {
    Tone {
      part,
      order: shaft_ratio.times((at + 1) * beats, 1),
      cause: "{at + 1}x {name}",
      is_main: at == 0,
    }
  })
}

// Both gears mesh at one frequency. What gives one away is that its damage comes round once for
// each turn of its own shaft, which adds tones that far on either side.
fn gear_tones(part: Part, teeth: Teeth, shaft: Int, shaft_ratio: Ratio) -> List<Tone> {
  spec rhythm = Rhythm { shaft: shaft_ratio, beats: teeth, is_gear: true }
  claim every tone in result { tone.part == part and is_tone_of(tone, rhythm) }
  claim has_all_tones(result, part, rhythm)

  var tones = List<Tone>()
  for harmonic in 1..harmonics + 1 {
    invariant every tone in tones { tone.part == part and is_tone_of(tone, rhythm) }
    invariant every done in 1..harmonic {
      every side in -2..=2 { has_tone(tones, part, rhythm, done, side) }
    }

    for at, sideband in sidebands {
      invariant every tone in tones { tone.part == part and is_tone_of(tone, rhythm) }
      invariant every done in 1..harmonic {
        every side in -2..=2 { has_tone(tones, part, rhythm, done, side) }
      }

      invariant every side in 0..at { has_tone(tones, part, rhythm, harmonic, sidebands[side]) }

      // A worm has so few teeth that it lacks the lowest sidebands.
      cycles_per_turn = Factor.of(harmonic * teeth + sideband) else continue
      sign = if sideband < 0 { "-" } else { "+" }
      tones.push(Tone {
        part,
        order: shaft_ratio.times(cycles_per_turn, 1),
        cause: "{harmonic}x mesh {sign} {sideband.abs()}x shaft {shaft}",
        is_main: harmonic == 1 and sideband.abs() == 1,
        sideband,
      })
    }
  }

  tones
}

// Returns every tone of these bearings, a bearing at a time. They're kept apart from the train's
// own tones, so that they can't change what's found of those.
pub fn bearing_tones_of(stages: [Stage], bearings: [Bearing]) -> List<Tone> {
  require bearing.are_on_shafts(bearings, stages)

  // Each tone is one that its bearing should have, and no bearing lacks any.
  spec shafts = train.shaft_ratios(stages)
  claim every tone in result {
    any it in bearings {
      any figure in [it.outer, it.inner, it.roller] {
        any harmonic in 1..=3 { is_fault_of(tone, it, shafts[it.shaft], figure, harmonic) }
      }
    }
  }

  claim every it in bearings {
    every figure in [it.outer, it.inner, it.roller] {
      has_faults(result, it, shafts[it.shaft], figure)
    }
  }

  ratios = train.shaft_ratios(stages)
  bearings.flat_map(it => {
    fault_tones(it, ratios[it.shaft], it.outer, "outer race")
      + fault_tones(it, ratios[it.shaft], it.inner, "inner race")
      + fault_tones(it, ratios[it.shaft], it.roller, "roller")
  })
}

fn fault_tones(of: Bearing, shaft_ratio: Ratio, figure: Figure, name: Str) -> List<Tone> {
  claim result.size == 3
  claim every at, tone in result { is_fault_of(tone, of, shaft_ratio, figure, at + 1) }

  List.filled_by(harmonics, at => {
    Tone {
      part: :bearing(of.name),
      order: shaft_ratio.times((at + 1) * figure.units, 1_000),
      cause: "{at + 1}x {name}",
      is_main: at == 0,
      slip: of.slip_percent,
    }
  })
}

// Returns each part that has one of these tones, once.
pub fn parts_of(tones: [Tone]) -> List<Part> {
  claim every tone in tones { result.has(tone.part) }
  claim every part in result {
    any tone in tones { tone.part == part }
  }

  var parts = List<Part>()
  for tone in tones { parts.push_unique(tone.part) }
  parts
}

// This is the only place where a ratio is rounded. Anything over `max_frequency` is given as that,
// which is itself far too high for any recording.
pub fn Tone.frequency(self, rpm: Rpm) -> Nanohertz {
  // A speed's units are thousandths of a turn a minute.
  claim result == min(
    @order.numerator.value() * rpm.units * 1_000_000_000 / (@order.denominator.value() * 60_000),
    max_frequency,
  )

  @order.times(rpm.units, 60_000).times(nanohertz_per_hertz, 1).floor_up_to(max_frequency)
}
