// A gear train: a chain of stages that begins at the motor's shaft.
import json { Json }
import ./ratio { Ratio }

// These are far beyond any real gearbox, and only bound the work of one request.
const max_teeth = 10_000
const max_stages = 12

pub type Teeth = Int where 1 <= it <= max_teeth

// Shaft 0 is the motor's. In stage n, a gear on shaft n - 1 drives a gear on shaft n.
pub data Stage is Json { driver: Teeth, driven: Teeth }

pub type Stages = List<Stage> where 1 <= it.size <= max_stages

// Returns how many turns each shaft makes for one turn of the motor.
pub fn shaft_ratios(stages: [Stage]) -> List<Ratio> {
  claim result.size == stages.size + 1
  claim result[0].numerator.value() == result[0].denominator.value()
  claim every at, stage in stages { never_slips(stage, result[at], result[at + 1]) }

  var ratios: List<Ratio> = [Ratio.one()]
  for at, stage in stages {
    invariant ratios.size == at + 1
    invariant every done in 0..at { never_slips(stages[done], ratios[done], ratios[done + 1]) }

    ratios.push(ratios[at].times(stage.driver, stage.driven))
  }

  ratios
}

// At these speeds, exactly as many teeth of one gear as of the other pass through the mesh.
pub spec fn never_slips(stage: Stage, input: Ratio, output: Ratio) -> Bool {
  stage.driver * input.numerator.value() * output.denominator.value()
    == stage.driven * output.numerator.value() * input.denominator.value()
}
