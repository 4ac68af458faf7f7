// What a view has to show, by plain loops that share no code with it.

import ./counts { Counts }
import ./scale { Scale }
import ./tally { Summary }

// Returns the first column that a pixel covers, and how many it covers.
pub fn covered(pixel: Int, pixels: Int, start: Int, size: Int) -> (Int, Int) {
  (from, to) = ((pixel * size).floor_div(pixels), ((pixel + 1) * size).floor_div(pixels))
  (start + from, if from == to { 1 } else { to - from })
}

// `columns` and `rows` are each a start and a size.
pub fn cells_in(cells: [F64], width: Int, columns: (Int, Int), rows: (Int, Int)) -> List<F64> {
  List.filled_by(columns.1 * rows.1, i => {
    cells[(rows.0 + i / columns.1) * width + columns.0 + i % columns.1]
  })
}

pub fn counts_of(cells: [F64], scale: Scale) -> Counts {
  Counts {
    below: cells.count(cell => cell < scale.low),
    above: cells.count(cell => cell > scale.high),
    missing: cells.count(cell => cell.is_nan()),
  }
}

pub fn is_summary(value: F64, summary: Summary, cells: [F64]) -> Bool {
  real = cells.filter(cell => not cell.is_nan()).sorted()
  if real.is_empty() { return value.is_nan() }

  (lowest, highest) = (real[0], real[real.size - 1])
  match summary {
    :highest => value == highest
    :lowest => value == lowest
    :mean if real.has(F64.infinity()) => value == F64.infinity()
    :mean if real.has(-F64.infinity()) => value == -F64.infinity()
    :mean => lowest <= value <= highest and is_near_mean(value, real, max(-lowest, highest))
  }
}

// Each cell may add one rounding of the largest, and the mean itself has to be a float.
fn is_near_mean(value: F64, cells: [F64], largest: F64) -> Bool {
  if largest == 0.0 { return value == 0.0 }
  mean = cells.sum(cell => cell / largest) / F64(cells.size)
  (value / largest - mean).abs() <= F64(cells.size + 2) * F64.epsilon() + 5e-324 / largest
}
