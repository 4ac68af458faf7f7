// The sample that sample.stet has to take, by plain loops that share no code with it.

import random

const full_size = 4096
const enough = 256

// Returns the background, and the other values in rising order.
pub fn take_from<N: Number>(cells: [N]) -> (F64?, List<F64>) {
  var values = spread_over(cells)
  if values.size < enough { values = search(cells, none) }
  values.sort()

  middle = values.get(values.size / 2) else return (none, values)
  if values.count(value => value == middle) * 2 <= values.size { return (none, values) }

  values.retain(value => value != middle)
  if values.size < enough { values = search(cells, middle).sorted() }
  (middle, values)
}

fn spread_over<N: Number>(cells: [N]) -> List<F64> {
  var turns = List.filled_by(full_size, turn => turn), shuffler = random.new(0)
  shuffler.shuffle(edit turns)

  var values = List<F64>(), rng = random.new(0), start = 0
  for turn in turns {
    stretch = cells.size / full_size + Int(turn < cells.size % full_size)
    if stretch == 0 { continue }
    value = F64(cells[start + rng.below(stretch)])
    if value.is_finite() { values.push(value) }
    start += stretch
  }

  values
}

fn search<N: Number>(cells: [N], background: F64?) -> List<F64> {
  var values = List<F64>(), rng = random.new(0), found = 0
  for cell in cells {
    value = F64(cell)
    if not value.is_finite() or value == background { continue }
    found += 1
    if found <= full_size {
      values.push(value)
    } else if edit values.get(rng.below(found)) is some(kept) {
      kept = value
    }
  }

  values
}
