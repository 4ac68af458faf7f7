// Finds the cells that matter in a grid that's nearly all missing, or nearly all one value.

part proofs/sparse

import masks
import parallel
import cpu/simd512
import ./blocks { block_size, interleaved, part_of, prefetch_distance, step_of }

// A grid's finite cells, apart from those that hold `common`, which is its background or else NaN.
pub data Index<N: Number> { common: F64, blocks: List<Block<N>> }

pub data Block<N: Number> {
  // From the block's start, in rising order.
  offsets: List<u16>,
  // The cell at each offset. It would take far longer to fetch from the grid again.
  cells: List<N>,
  // If this is true, every cell that isn't listed holds the common value.
  is_complete: Bool,
}

// Whether the index, if there is one, was made from these cells.
pub spec fn is_index_of<N: Number>(index: Index<N>?, cells: [N]) -> Bool {
  found = index else return true
  found.blocks.size == cells.size.ceil_div(block_size) and every i, block in found.blocks {
    is_block_of(block, part_of(cells, i, block_size), found.common)
  }
}

// Whether a block lists just the cells that it should, and is only complete if it has no others.
pub spec fn is_block_of<N: Number>(block: Block<N>, cells: [N], common: F64) -> Bool {
  opaque

  block.cells.size == block.offsets.size
    and is_rising(block.offsets)
    and (every j, at in block.offsets { at < cells.size and identical(block.cells[j], cells[at]) })
    and (every at in 0..cells.size { block.offsets.has(at) == is_wanted(cells[at], common) })
    and (every at in 0..cells.size {
      if block.is_complete { block.offsets.has(at) or is_alike(F64(cells[at]), common) }
    })
}

pub spec fn is_alike(a: F64, b: F64) -> Bool { a == b or (a.is_nan() and b.is_nan()) }

pub spec fn is_rising(offsets: [Int]) -> Bool {
  every j in 0..offsets.size {
    every i in 0..j { offsets[i] < offsets[j] }
  }
}

// The background is a cell and not an F64, since a vector can compare more narrow cells at once.
pub fn index_of<N: Number>(cells: [N], background: N?) -> Index<N> {
  claim is_index_of(result, cells)

  found = parallel.filled_by(cells.size.ceil_div(block_size), i => {
    index_block(cells.chunk_up_to(i, block_size), background)
  })

  Index { common: if background is some(cell) { F64(cell) } else { F64.nan() }, blocks: found }
}

// Each row of cells has a mask, with a bit for each one that's to be listed.
const row_size = 64

simd fn index_block<N: Number>(cells: [N], background: N?) -> Block<N> {
  require cells.size <= block_size

  claim is_block_of(result, cells, if background is some(cell) { F64(cell) } else { F64.nan() })

  simd512.enable()
  var all_rows = [u64(0); block_size / row_size]
  edit rows = all_rows[..cells.size.ceil_div(row_size)]
  (common, is_all_set) = if background is some(same) {
    (F64(same), set_bits(cells, edit rows, cell => cell != same))
  } else {
    (F64.nan(), set_bits(cells, edit rows, cell => cell == cell))
  }

  prove every at in 0..cells.size {
    if is_wanted(cells[at], common) { is_set(rows, at) }
  }

  prove every at in 0..cells.size {
    if is_all_set { is_set(rows, at) or is_alike(F64(cells[at]), common) }
  }

  var offsets = offsets_of(rows)
  var listed = offsets.map(offset => cells[offset])

  // An infinity may be left, or a large integer that's the same F64 as the background.
  is_all_wanted = listed.count(cell => is_wanted(cell, common)) == listed.size
  if not is_all_wanted {
    offsets.retain(offset => is_wanted(cells[offset], common))
    listed = offsets.map(offset => cells[offset])
  }

  prove is_rising(offsets)
  prove every j, at in offsets { at < cells.size and identical(listed[j], cells[at]) }
  prove every cell in listed { is_wanted(cell, common) }
  prove every at in 0..cells.size { offsets.has(at) == is_wanted(cells[at], common) }

  Block { offsets, cells: listed, is_complete: is_all_set and is_all_wanted }
}

inline fn is_wanted<N: Number>(cell: N, common: F64) -> Bool {
  F64(cell).is_finite() & (F64(cell) != common)
}

// Sets the bit of each finite cell that differs, and perhaps of others that differ. Returns true if
// it left none of those out.
inline fn set_bits<N: Number>(cells: [N], edit rows: [u64], differs: pure fn(N) -> Bool) -> Bool {
  require rows.size == cells.size.ceil_div(row_size)
  proved require every row in rows { row == 0 }

  claim every at in 0..rows.size * row_size {
    if is_set(rows, at) { at < cells.size }
  }

  claim every at, cell in cells {
    if differs(cell) and (result or is_finite(cell)) { is_set(rows, at) }
  }

  var is_all_set = true
  whole_rows = cells.size / row_size
  for step in 0..whole_rows {
    invariant every at in 0..whole_rows * row_size {
      if step_of(at / row_size, whole_rows) < step
          and differs(cells[at])
          and (is_all_set or is_finite(cells[at])) {
        is_set(rows, at)
      }
    }

    i = interleaved(step, whole_rows)
    for k in 0..row_size by 8 { cells.prefetch(i * row_size + prefetch_distance + k) }

    row = cells[i * row_size..i * row_size + row_size]
    var mask = masks.bitmask_x64(k => differs(row[k]))

    // A patch of infinities or of missing cells would be slow to list and then remove.
    if mask.count_ones() > 2 * usual_count {
      finite = mask & masks.bitmask_x64(k => is_finite(row[k]))
      is_all_set &= finite == mask
      mask = finite
    }

    rows[i] = mask
  }

  for k, cell in cells[whole_rows * row_size..] {
    invariant whole_rows == rows.size or every j in 0..row_size {
      has_bit(rows[whole_rows], j) == (j < k and differs(cells[whole_rows * row_size + j]))
    }

    rows[whole_rows] |= u64(Int(differs(cell))) << k
  }

  is_all_set
}

// Unlike a test of the cell as an F64, this compiles to nothing for an integer.
inline fn is_finite<N: Number>(cell: N) -> Bool { cell - cell == 0 }

// Most rows have no more than this many cells to list. Writing this many offsets every time, and
// then keeping only the real ones, saves a branch that couldn't be predicted.
const usual_count = 4

// Returns the position of each bit that's set.
inline fn offsets_of(rows: [u64]) -> List<u16> {
  require rows.size <= block_size / row_size

  claim result == positions_in(rows)

  var offsets = List.filled(rows.sum(mask => mask.count_ones()) + usual_count, u16(0))
  var count: Size = 0
  for i, mask in rows {
    // The next row writes over the garbage past `count`.
    invariant count <= offsets.size and offsets[..count] == positions_in(rows[..i])

    write_offsets(mask, i * row_size, edit offsets, count)
    count += mask.count_ones()
  }

  offsets.truncate(count)
  offsets
}

// Writes the offset of each of a row's bits, from `start` on, and may leave garbage after them.
inline fn write_offsets(mask: u64, first: Int, edit offsets: [u16], start: Size) {
  spec wanted = bits_in(mask, first)

  claim start + wanted.size <= offsets.size
  claim offsets[..start + wanted.size] == (old offsets)[..start] + wanted

  var left = mask, at = start
  loop {
    invariant bits_in(left, first) == wanted[at - start..]
    invariant every j in 0..min(at, offsets.size) {
      offsets[j] == if j < start { (old offsets)[j] } else { wanted[j - start] }
    }

    edit next = offsets[at..at + usual_count]
    for k in 0..usual_count {
      invariant bits_in(left, first) == wanted[min(at - start + k, wanted.size)..]
      invariant every j in 0..k {
        at - start + j >= wanted.size or next[j] == wanted[at - start + j]
      }

      next[k] = u16(first + masks.first_set_bit(left))
      left = masks.clear_first_set_bit(left)
    }

    if left == 0 { break }
    at += usual_count
  }
}
