import random
import ./choice
import ./samples
import ./sparse

const sunset = samples.palette_of(samples.sunset)

test "bands and blocks make the picture that one thread would" {
  var rng = random.new(1)
  scale = Scale.covering(:straight, 0.5, 700.0)
  size = each(0, block_size, 2 * block_size, 5 * block_size) + each(0, 77)
  cells =
    List.filled_by(size, _ => if rng.chance(0.1) { F64.nan() } else { rng.float() * 900.0 - 50.0 })

  var banded = List.filled(size * 4, u8(0)), whole = List.filled(size * 4, u8(0xff))
  expect paint(cells, none, scale, sunset, edit banded, 2)
    == painting.paint(cells, scale, sunset, edit whole)
  expect banded == whole
}

test "an index doesn't change the picture or the counts" (seed: u32) {
  var rng = random.new(seed)
  cells = samples.sparse_cells(1 + rng.below([2000, 4 * block_size][rng.below(2)]), edit rng)
  index = sparse.index_of(cells, if cells[0].is_finite() { cells[0] } else { none })
  scale = if rng.chance(0.5) { samples.any_scale(edit rng) } else { choice.choose_scale(cells) }

  var indexed = List.filled(cells.size * 4, u8(0)), whole = List.filled(cells.size * 4, u8(0xff))
  expect paint(cells, index, scale, sunset, edit indexed, 2)
    == paint(cells, none, scale, sunset, edit whole)
  expect indexed == whole
}
