// Takes a sample of a grid's finite values. The same grid always gives the same sample.

import random

const full_size = 4096

// With fewer values than this, a sample of a larger grid says too little about it.
const enough = 256

pub data Sample {
  // The value that most cells have, if there is one, as zero often is in a grid of counts.
  background: F64?,
  // The other values, in rising order. Kept apart, they aren't mistaken for outliers.
  values: List<F64>,
}

pub fn take_from<N: Number>(cells: [N]) -> Sample {
  var values = spread_over(cells)
  if values.size < enough { values = search(cells, none) }
  values.sort()

  middle = values.get(values.size / 2) else return Sample { background: none, values }
  if values.count(value => value == middle) * 2 <= values.size {
    return Sample { background: none, values }
  }

  values.retain(value => value != middle)
  if values.size < enough { values = search(cells, middle).sorted() }
  Sample { background: middle, values }
}

// Cuts the grid into equal stretches, and reads one cell of each. The cell is picked at random,
// since a fixed stride could land in the same column every time.
fn spread_over<N: Number>(cells: [N]) -> List<F64> {
  var values = List<F64>(), rng = random.new(0), start = 0
  for i in 0..min(cells.size, full_size) {
    stretch = cells.size / full_size + Int(i < cells.size % full_size)
    value = F64(cells[start + rng.below(stretch)])
    if value.is_finite() { values.push(value) }
    start += stretch
  }

  values
}

// Reads the whole grid, for when the cells that matter are too rare to hit by chance. Each finite
// value but the background is as likely as any other to be kept.
fn search<N: Number>(cells: [N], background: F64?) -> List<F64> {
  var values = List<F64>(), rng = random.new(0), found = 0
  for cell in cells {
    value = F64(cell)
    if not value.is_finite() or value == background { continue }
    found += 1
    if found <= full_size {
      values.push(value)
    } else if edit values.get(rng.below(found)) is some(kept) {
      kept = value
    }
  }

  values
}
