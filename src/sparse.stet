// Finds the cells that matter in a grid that's nearly all missing, or nearly all one value.

import masks
import parallel
import cpu/simd512
import ./blocks { block_size, prefetch_distance }

// Where a grid has finite values other than `common`, which is its background or else NaN.
pub data Index { common: F64, blocks: List<Block> }

pub data Block {
  // From the block's start, in rising order.
  offsets: List<u16>,
  // If this is true, every cell that isn't listed holds the common value.
  is_complete: Bool,
}

// The background is a cell and not an F64, since a vector can compare more narrow cells at once.
pub fn index_of<N: Number>(cells: [N], background: N?) -> Index {
  found = parallel.filled_by(cells.size.ceil_div(block_size), i => {
    index_block(cells.chunk_up_to(i, block_size), background)
  })

  Index { common: if background is some(cell) { F64(cell) } else { F64.nan() }, blocks: found }
}

simd fn index_block<N: Number>(cells: [N], background: N?) -> Block {
  require cells.size <= block_size

  simd512.enable()
  if background is some(common) {
    index_by(cells, F64(common), cell => cell != common)
  } else {
    index_by(cells, F64.nan(), cell => cell == cell)
  }
}

// Most rows of 64 cells have no more than this many to list. Writing this many offsets every time,
// and then keeping only the real ones, saves a branch that couldn't be predicted.
const usual_count = 4

inline fn index_by<N: Number>(cells: [N], common: F64, differs: pure fn(N) -> Bool) -> Block {
  require cells.size <= block_size

  var offsets = [u16(0); block_size + usual_count], count: Size = 0, differing = 0, at: Size = 0
  while at + 64 <= cells.size {
    for k in 0..64 by 8 { cells.prefetch(at + prefetch_distance + k) }

    row = cells[at..at + 64]
    var left = masks.bitmask_x64(k => differs(row[k]))
    differing += left.count_ones()

    // This only saves time, on a patch of infinities or of missing cells.
    if left.count_ones() > 2 * usual_count { left &= masks.bitmask_x64(k => is_finite(row[k])) }

    end = count + left.count_ones()
    loop {
      for k in 0..usual_count {
        offsets[count + k] = u16(at + masks.first_set_bit(left))
        left = masks.clear_first_set_bit(left)
      }

      if left == 0 { break }
      count += usual_count
    }

    count = end
    at += 64
  }

  for i in at..cells.size {
    offsets[count] = u16(i)
    count += Int(differs(cells[i]))
    differing += Int(differs(cells[i]))
  }

  // Two large integers can differ, and still be the same F64.
  var kept: Size = 0
  for i in 0..count {
    value = F64(cells[offsets[i]])
    offsets[kept] = offsets[i]
    kept += Int(value.is_finite() & (value != common))
  }

  Block { offsets: offsets[..kept], is_complete: kept == differing }
}

// Unlike a test of the cell as an F64, this compiles to nothing for an integer.
inline fn is_finite<N: Number>(cell: N) -> Bool { cell - cell == 0 }
