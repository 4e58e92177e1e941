// A rolling bearing, as its maker's catalogue describes it.
import json { Json }
import ./signal { Thousandths }
import ./state { Name }
import ./train { Stage }

const max_bearings = 50

// A fault's frequency, as a multiple of the speed of the bearing's shaft.
pub type Figure = Thousandths where 0 < it <= 1_000

// How far from its figures the rollers' slip may put a bearing's frequencies.
pub type SlipPercent = Thousandths where 0 <= it <= 10

pub data Bearing is Json {
  name: Name,
  shaft: Size,
  outer: Figure,
  inner: Figure,
  roller: Figure,
  slip_percent: SlipPercent = 2,
}

pub type Bearings = List<Bearing>
  where it.size <= max_bearings and have_unique_names(it), "must be at most 50, with unique names"

fn have_unique_names(bearings: [Bearing]) -> Bool {
  every at, bearing in bearings {
    every before in 0..at { bearings[before].name != bearing.name }
  }
}

pub fn are_on_shafts(bearings: [Bearing], stages: [Stage]) -> Bool {
  bearings.all(bearing => bearing.shaft <= stages.size)
}
