// The frequencies at which each part of a train would vibrate.
import ./ratio { Factor, Ratio }
import ./signal { Thousandths }
import ./spectrum { max_frequency, Nanohertz, nanohertz_per_hertz }
import ./train { Stage, Teeth }

const harmonics = 3
const sidebands: [Int] = [-2, -1, 1, 2]

pub type Rpm = Thousandths where 0 < it <= 1_000_000

// A mesh and its two gears have the number of their stage.
pub type Part = shaft(Int) | mesh(Int) | driver(Int) | driven(Int)

pub Part is Shown {
  fn text(self) -> Text {
    match self {
      :shaft(number) => "shaft {number}"
      :mesh(stage) => "stage {stage} mesh"
      :driver(stage) => "stage {stage} driver gear"
      :driven(stage) => "stage {stage} driven gear"
    }
  }
}

pub data Tone {
  part: Part,
  order: Ratio,   // Its cycles for each turn of the motor.
  cause: Text,    // Such as "2x mesh - 1x shaft 0".
  is_main: Bool,  // A part can't be cleared unless its main tones were heard.
}

// Returns every tone of a train, lowest first. That order is the same at any motor speed.
pub fn tones_of(stages: [Stage]) -> List<Tone> {
  ratios = train.shaft_ratios(stages)
  var tones = harmonic_tones(:shaft(0), ratios[0], "rotation")
  for input, stage in stages {
    output = input + 1
    tones.append(harmonic_tones(:mesh(output), ratios[input].times(stage.driver, 1), "mesh"))
    tones.append(gear_tones(:driver(output), stage.driver, input, ratios[input]))
    tones.append(gear_tones(:driven(output), stage.driven, output, ratios[output]))
    tones.append(harmonic_tones(:shaft(output), ratios[output], "rotation"))
  }

  tones.sort_with((a, b) => a.order.is_less_than(b.order))
  tones
}

fn harmonic_tones(part: Part, fundamental: Ratio, name: Str) -> List<Tone> {
  List.filled_by(harmonics, at => {
    Tone { part, order: fundamental.times(at + 1, 1), cause: "{at + 1}x {name}", is_main: at == 0 }
  })
}

// Both gears mesh at one frequency. What gives one away is that its damage comes round once for
// each turn of its own shaft, which adds tones that far on either side.
fn gear_tones(part: Part, teeth: Teeth, shaft: Int, shaft_ratio: Ratio) -> List<Tone> {
  var tones = List<Tone>()
  for harmonic in 1..=harmonics {
    for sideband in sidebands {
      // A worm has so few teeth that it lacks the lowest sidebands.
      cycles_per_turn = Factor.of(harmonic * teeth + sideband) else continue
      sign = if sideband < 0 { "-" } else { "+" }
      tones.push(Tone {
        part,
        order: shaft_ratio.times(cycles_per_turn, 1),
        cause: "{harmonic}x mesh {sign} {sideband.abs()}x shaft {shaft}",
        is_main: harmonic == 1 and sideband.abs() == 1,
      })
    }
  }

  tones
}

// Returns each part that has one of these tones, once.
pub fn parts_of(tones: [Tone]) -> List<Part> {
  var parts = List<Part>()
  for tone in tones { parts.push_unique(tone.part) }
  parts
}

// This is the only place where a ratio is rounded. Anything over `max_frequency` is given as that,
// which is itself far too high for any recording.
pub fn Tone.frequency(self, rpm: Rpm) -> Nanohertz {
  @order.times(rpm.units, 60_000).times(nanohertz_per_hertz, 1).floor_up_to(max_frequency)
}
