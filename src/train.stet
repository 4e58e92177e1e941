// A gear train: a chain of stages that begins at the motor's shaft.
import json { Json }

// These are far beyond any real gearbox, and only bound the work of one request.
const max_teeth = 10_000
const max_stages = 12

pub type Teeth = Int where 1 <= it <= max_teeth

// Shaft 0 is the motor's. In stage n, a gear on shaft n - 1 drives a gear on shaft n.
pub data Stage is Json { driver: Teeth, driven: Teeth }

pub type Stages = List<Stage> where 1 <= it.size <= max_stages
