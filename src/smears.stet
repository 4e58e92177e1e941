// Finds where a moving speed or a knock spreads a vibration so widely that it hides the noise.
import math
import sorted
import ./spectrum { median }

// A smear has this many times the power of the noise on both sides of it.
const smear_to_noise = 16.0

// A smear is at most two cells wide, but a mesh's can run into those of its four sidebands.
const reach_in_cells = 10

// A knock's sidebands can reach much further, but aren't followed for more than an octave.
const crowd_reach_in_cells = 150

// Wider cells would make the whole range of a sensor look like one smear.
const max_cell_fraction = 0.05

// `noise` is the median amplitude that the bins start..end would have without the smear.
pub data Smear { start: Int, end: Int, noise: F64 }

// `power` is the mean of its bins, and `level` is about what that would be without a sharp peak.
data Cell { start: Int, end: Int, power: F64, level: F64 }

// `tolerance` is the fraction of its frequency that a vibration may move by, and `step` is the
// number of bins in a resolution.
pub fn find(amplitudes: [F64], tolerance: F64, step: Int) -> List<Smear> {
  cells = cells_of(amplitudes, min(tolerance, max_cell_fraction), step)
  var found = List<Smear>()
  for at, cell in cells {
    can_smear = tolerance * F64(cell.end) >= F64(step)  // Or a vibration here is one peak.
    nearby = if can_smear { between_cliffs(cells, at) } else { none }
    power = (nearby else beyond_crowd(cells, at)) else continue
    found.push(Smear { start: cell.start, end: cell.end, noise: (power * 2.0.ln()).sqrt() })
  }

  found
}

// Returns the power of the noise, if a cell is in a smear that ends abruptly on both sides.
fn between_cliffs(cells: [Cell], at: Int) -> F64? {
  (before, after) = (cells[..at + 1].last_items(reach_in_cells + 1), cells[at..])
  below = try foot_of_cliff(before.reversed())

  // Near the top of the spectrum, there's no room for the far side.
  above = foot_of_cliff(after.first_items(reach_in_cells + 1))
  if above is none and after.size > reach_in_cells { return none }
  max(below, above else below)
}

// Returns the power of the noise, if a cell is among the many sidebands of a knock. Those hide the
// noise even at an even speed, and may fade gradually.
fn beyond_crowd(cells: [Cell], at: Int) -> F64? {
  own = cells[at]
  before = cells[..at].last_items(crowd_reach_in_cells).filter(it => 2 * it.end > own.start)
  after = cells[at + 1..].first_items(crowd_reach_in_cells).filter(it => it.start < 2 * own.end)

  // This leaves out the mesh, whose smear stands above the rest in up to three cells.
  top = median(cells[max(at - 3, 0)..].first_items(7).map(it => it.level))
  max(try foot_of_slope(top, before.reversed()), try foot_of_slope(top, after))
}

// A cell is as wide as the tolerance, and has enough bins for the mean of its noise to be steady.
fn cells_of(amplitudes: [F64], fraction: F64, step: Int) -> List<Cell> {
  var cells = List<Cell>(), start = 0
  while start < amplitudes.size {
    width = max((fraction * F64(start)).to_int() else panic("a fraction is finite"), 5 * step)
    end = if start + 2 * width > amplitudes.size { amplitudes.size } else { start + width }
    bins = amplitudes[start..end]
    power = math.dot(bins, bins) / F64(bins.size)
    cells.push(Cell { start, end, power, level: level_of(bins, step) })
    start = end
  }

  cells
}

// Passes over the loudest bins, and returns the power of a noise that would have the next one.
fn level_of(bins: [F64], step: Int) -> F64 {
  skipped = max(2 * step, bins.size / 10)
  var arranged = copy bins
  sorted.select_nth(edit arranged, skipped, (a, b) => a > b)
  arranged[skipped].powi(2) / (F64(bins.size) / F64(skipped)).ln()
}

// A smear ends abruptly, where the noise of a resonance only slopes away. Of the cells that are far
// below both the first and one just before them, this returns the lowest's power.
fn foot_of_cliff(outward: [Cell]) -> F64? {
  var feet = List<F64>()
  for at in 1..outward.size {
    top = min(outward[0].power, max(outward[at - 1].power, outward[max(at - 2, 0)].power))
    if outward[at].power * smear_to_noise < top { feet.push(outward[at].power) }
  }

  feet.min()
}

// Beyond its half-power shoulder, a resonance falls with the square of the distance. This looks for
// a fall that's far steeper, and is too lasting for a notch, and returns the lowest level after it.
fn foot_of_slope(top: F64, outward: [Cell]) -> F64? {
  var shoulder = 2
  for at, cell in outward {
    distance = max(at + 1, shoulder)
    if 2.0 * cell.level >= top { shoulder = distance }
    limit = top / smear_to_noise * (F64(shoulder) / F64(distance)).powi(2)
    if cell.level >= limit { continue }
    feet = outward[at..].first_items(distance).map(it => it.level).filter(level => level < limit)
    if 2 * feet.size > distance { return feet.min() }
  }

  none
}
