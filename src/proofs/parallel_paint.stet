// Why a part of a grid is right if each of its pieces is.

part of parallel_paint

// Whether these cells are painted and counted as the job asks, and all pass the check.
spec fn shows<N: Number, E>(
  rgba: [u8],
  counts: Counts,
  cells: [N],
  job: Job,
  check: pure fn(F64) -> F64 fails E,
) -> Bool {
  opaque

  is_painted(rgba, cells, job.measure, job.palette)
    and is_counted(counts, cells, job.measure.low, job.measure.high)
    and every cell in cells { passes(F64(cell), job.measure.low, check) }
}

spec fn shows_piece<N: Number, E>(
  rgba: [u8],
  counts: Counts,
  cells: [N],
  number: Int,
  size: Int,
  job: Job,
  check: pure fn(F64) -> F64 fails E,
) -> Bool {
  shows(part_of(rgba, number, size * 4), counts, part_of(cells, number, size), job, check)
}

// Only a value that's below the scale is sure to be checked.
spec fn passes<E>(value: F64, low: F64, check: pure fn(F64) -> F64 fails E) -> Bool {
  not value < low or check(value) succeeds
}

// Whether the index, if there is one, has a block with this number for these cells.
spec fn has_block<N: Number>(index: Index<N>?, number: Int, cells: [N]) -> Bool {
  found = index else return true
  0 <= number < found.blocks.size and is_block_of(found.blocks[number], cells, found.common)
}

// Like `has_block`, for each block of some cells that start at block `first`.
spec fn has_blocks<N: Number>(index: Index<N>?, first: Int, cells: [N]) -> Bool {
  opaque

  every i in 0..cells.size.ceil_div(block_size) {
    has_block(index, first + i, part_of(cells, i, block_size))
  }
}

proof fn pieces_make_the_whole<N: Number, E>(
  rgba: [u8],
  pieces: [Counts],
  cells: [N],
  size: Int,
  job: Job,
  check: pure fn(F64) -> F64 fails E,
) {
  require size >= 1, rgba.size == cells.size * 4, pieces.size == cells.size.ceil_div(size)
  require every i, counts in pieces { shows_piece(rgba, counts, cells, i, size, job, check) }

  claim every counts: Counts {
    if is_total(counts, pieces) { shows(rgba, counts, cells, job, check) }
  }

  first_pieces_add_up(rgba, pieces, pieces.size, cells, size, job, check)
}

proof fn first_pieces_add_up<N: Number, E>(
  rgba: [u8],
  pieces: [Counts],
  count: Int,
  cells: [N],
  size: Int,
  job: Job,
  check: pure fn(F64) -> F64 fails E,
) {
  spec end = min(count * size, cells.size)
  spec done = pieces[..count]

  require size >= 1, rgba.size == cells.size * 4, 0 <= count <= pieces.size
  require every i, counts in pieces { shows_piece(rgba, counts, cells, i, size, job, check) }

  decreases count

  claim every i in 0..end {
    pixel_at(rgba, i) == pixel_for(F64(cells[i]), job.measure, job.palette)
  }

  claim done.sum(piece => piece.below) == cells[..end].count(cell => F64(cell) < job.measure.low)
  claim done.sum(piece => piece.above) == cells[..end].count(cell => F64(cell) > job.measure.high)
  claim done.sum(piece => piece.missing) == cells[..end].count(cell => F64(cell).is_nan())
  claim every i in 0..end { passes(F64(cells[i]), job.measure.low, check) }

  last = count - 1
  if last >= 0 {
    start = min(last * size, cells.size)
    first_pieces_add_up(rgba, pieces, last, cells, size, job, check)
    prove identical(part_of(cells, last, size), cells[start..end])
    prove part_of(rgba, last, size * 4) == rgba[start * 4..end * 4]
    unfold shows(
      part_of(rgba, last, size * 4),
      pieces[last],
      part_of(cells, last, size),
      job,
      check,
    )
    prove every i in start..end {
      pixel_at(rgba, i) == pixel_at(rgba[start * 4..end * 4], i - start)
    }
  }
}
