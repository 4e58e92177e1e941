// Finds where a moving speed has smeared a vibration over so many bins that it hides the noise.
import math

// A smear has this many times the power of the noise on both sides of it.
const smear_to_noise = 16.0

// A smear is at most two cells wide, but a mesh's can run into those of its four sidebands.
const reach_in_cells = 10

// Wider cells would make the whole range of a sensor look like one smear.
const max_cell_fraction = 0.05

// `noise` is the median amplitude that the bins start..end would have without the smear.
pub data Smear { start: Int, end: Int, noise: F64 }

data Cell { start: Int, end: Int, power: F64 }

// `tolerance` is the fraction of its frequency that a vibration may move by, and `step` is the
// number of bins in a resolution.
pub fn find(amplitudes: [F64], tolerance: F64, step: Int) -> List<Smear> {
  cells = cells_of(amplitudes, min(tolerance, max_cell_fraction), step)
  var found = List<Smear>()
  for at, cell in cells {
    if tolerance * F64(cell.end) < F64(step) { continue }  // A vibration here is still one peak.
    (before, after) = (cells[..at + 1].last_items(reach_in_cells + 1), cells[at..])
    below = foot_of_cliff(before.reversed()) else continue

    // Near the top of the spectrum, there's no room for the far side.
    above = foot_of_cliff(after.first_items(reach_in_cells + 1))
    if above is none and after.size > reach_in_cells { continue }
    noise = (max(below, above else below) * 2.0.ln()).sqrt()
    found.push(Smear { start: cell.start, end: cell.end, noise })
  }

  found
}

// A cell is as wide as the tolerance, and has enough bins for the mean of its noise to be steady.
fn cells_of(amplitudes: [F64], fraction: F64, step: Int) -> List<Cell> {
  var cells = List<Cell>(), start = 0
  while start < amplitudes.size {
    width = max((fraction * F64(start)).to_int() else panic("a fraction is finite"), 5 * step)
    end = if start + 2 * width > amplitudes.size { amplitudes.size } else { start + width }
    bins = amplitudes[start..end]
    cells.push(Cell { start, end, power: math.dot(bins, bins) / F64(bins.size) })
    start = end
  }

  cells
}

// A smear ends abruptly, where the noise of a resonance only slopes away. Of the cells that are far
// below both the first and one just before them, this returns the lowest's power.
fn foot_of_cliff(outward: [Cell]) -> F64? {
  var feet = List<F64>()
  for at in 1..outward.size {
    top = min(outward[0].power, max(outward[at - 1].power, outward[max(at - 2, 0)].power))
    if outward[at].power * smear_to_noise < top { feet.push(outward[at].power) }
  }

  feet.min()
}
