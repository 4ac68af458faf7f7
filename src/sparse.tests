import random
import /test/helpers { infinity, nan }

test "a block is complete unless it has an infinity, or a NaN on a background" {
  var cells = List.filled(2 * block_size + 3, 7.0)
  (cells[5], cells[block_size], cells[2 * block_size + 2]) = (1.0, each(nan, infinity), 2.0)
  expect index_of(cells, 7.0).blocks == [
    Block { offsets: [5], cells: [1.0], is_complete: true },
    Block { offsets: [], cells: [], is_complete: false },
    Block { offsets: [2], cells: [2.0], is_complete: true },
  ]
}

test "every cell of a block can be listed" {
  size = block_size - each(0, 1)
  block = index_block(List.filled(size, u8(1)), u8(0))
  expect block == Block {
    offsets: List.filled_by(size, i => u16(i)),
    cells: List.filled(size, u8(1)),
    is_complete: true,
  }
}

test "a block lists what a plain loop would" (seed: u32) {
  var rng = random.new(seed)
  cells = helpers.sparse_cells(1 + rng.below(1000), edit rng)
  common = if cells[0].is_finite() { cells[0] } else { nan }
  block = index_block(cells, if common.is_nan() { none } else { common })

  places = List.filled_by(cells.size, i => u16(i))
  expect block.offsets == places.filter(i => cells[i].is_finite() and cells[i] != common)
  expect block.cells == block.offsets.map(i => cells[i])
  expect block.is_complete
    == cells.all(cell => cell.is_finite() or (cell.is_nan() and common.is_nan()))
}
