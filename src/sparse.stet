// Finds the cells that matter in a grid that's nearly all missing, or nearly all one value.

import masks
import parallel
import cpu/simd512
import ./blocks { block_size, interleaved, prefetch_distance }

// A grid's finite cells, apart from those that hold `common`, which is its background or else NaN.
pub data Index<N: Number> { common: F64, blocks: List<Block<N>> }

pub data Block<N: Number> {
  // From the block's start, in rising order.
  offsets: List<u16>,
  // The cell at each offset. It would take far longer to fetch from the grid again.
  cells: List<N>,
  // If this is true, every cell that isn't listed holds the common value.
  is_complete: Bool,
}

// The background is a cell and not an F64, since a vector can compare more narrow cells at once.
pub fn index_of<N: Number>(cells: [N], background: N?) -> Index<N> {
  found = parallel.filled_by(cells.size.ceil_div(block_size), i => {
    index_block(cells.chunk_up_to(i, block_size), background)
  })

  Index { common: if background is some(cell) { F64(cell) } else { F64.nan() }, blocks: found }
}

// Each row of cells has a mask, with a bit for each one that's to be listed.
const row_size = 64

simd fn index_block<N: Number>(cells: [N], background: N?) -> Block<N> {
  require cells.size <= block_size

  simd512.enable()
  var all_rows = [u64(0); block_size / row_size]
  edit rows = all_rows[..cells.size.ceil_div(row_size)]
  (common, differing) = if background is some(same) {
    (F64(same), mark(cells, edit rows, cell => cell != same))
  } else {
    (F64.nan(), mark(cells, edit rows, cell => cell == cell))
  }

  var offsets = offsets_of(rows)
  var listed = offsets.map(offset => cells[offset])

  // An infinity may be left, or a large integer that's the same F64 as the background.
  if listed.count(cell => is_wanted(cell, common)) < listed.size {
    offsets.retain(offset => is_wanted(cells[offset], common))
    listed.retain(cell => is_wanted(cell, common))
  }

  is_complete = listed.size == differing
  Block { offsets, cells: listed, is_complete }
}

inline fn is_wanted<N: Number>(cell: N, common: F64) -> Bool {
  F64(cell).is_finite() & (F64(cell) != common)
}

// Sets the bit of each finite cell that differs, and perhaps of others that differ. Returns how
// many cells differ.
inline fn mark<N: Number>(cells: [N], edit rows: [u64], differs: pure fn(N) -> Bool) -> Int {
  require rows.size == cells.size.ceil_div(row_size)

  var differing = 0
  whole_rows = cells.size / row_size
  for step in 0..whole_rows {
    i = interleaved(step, whole_rows)
    for k in 0..row_size by 8 { cells.prefetch(i * row_size + prefetch_distance + k) }

    row = cells[i * row_size..i * row_size + row_size]
    var mask = masks.bitmask_x64(k => differs(row[k]))
    differing += mask.count_ones()

    // A patch of infinities or of missing cells would be slow to list and then remove.
    if mask.count_ones() > 2 * usual_count { mask &= masks.bitmask_x64(k => is_finite(row[k])) }
    rows[i] = mask
  }

  for k, cell in cells[whole_rows * row_size..] {
    rows[whole_rows] |= u64(Int(differs(cell))) << k
    differing += Int(differs(cell))
  }

  differing
}

// Unlike a test of the cell as an F64, this compiles to nothing for an integer.
inline fn is_finite<N: Number>(cell: N) -> Bool { cell - cell == 0 }

// Most rows have no more than this many cells to list. Writing this many offsets every time, and
// then keeping only the real ones, saves a branch that couldn't be predicted.
const usual_count = 4

// Returns the position of each bit that's set.
inline fn offsets_of(rows: [u64]) -> List<u16> {
  require rows.size <= block_size / row_size

  var offsets = List.filled(rows.sum(mask => mask.count_ones()) + usual_count, u16(0))
  var count: Size = 0
  for i, mask in rows {
    var left = mask, at = count
    loop {
      edit next = offsets[at..at + usual_count]
      for k in 0..usual_count {
        next[k] = u16(i * row_size + masks.first_set_bit(left))
        left = masks.clear_first_set_bit(left)
      }

      if left == 0 { break }
      at += usual_count
    }

    count += mask.count_ones()
  }

  offsets.truncate(count)
  offsets
}
