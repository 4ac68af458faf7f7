// Why a grid is right if each of its parts is.

part of parallel_paint

// Whether these cells are painted and counted as the job asks, and are all allowed.
spec fn shows<N: Number>(rgba: [u8], counts: Counts, cells: [N], job: Job) -> Bool {
  opaque

  is_painted(rgba, cells, job.measure, job.palette)
    and is_counted(counts, cells, job.measure.low, job.measure.high)
    and (not job.is_positive_only or every cell in cells { not F64(cell) <= 0.0 })
}

spec fn gives_up<N: Number>(cells: [N], job: Job) -> Bool {
  job.is_positive_only and any cell in cells { F64(cell) <= 0.0 }
}

// Whether each part is painted and has its counts, unless the job gives up on it.
spec fn shows_parts<N: Number>(
  rgba: [u8],
  parts: [Counts],
  cells: [N],
  size: Int,
  job: Job,
) -> Bool {
  every i in 0..parts.size {
    gives_up(part_of(cells, i, size), job)
      or shows(part_of(rgba, i, size * 4), parts[i], part_of(cells, i, size), job)
  }
}

// Whether the index, if there is one, has a block with this number for these cells.
spec fn has_block<N: Number>(index: Index<N>?, number: Int, cells: [N]) -> Bool {
  found = index else return true
  0 <= number < found.blocks.size and is_block_of(found.blocks[number], cells, found.common)
}

proof fn a_band_has_its_blocks<N: Number>(
  index: Index<N>?,
  cells: [N],
  band: Int,
  band_blocks: Int,
) {
  spec band_cells = part_of(cells, band, band_blocks * block_size)

  require is_index_of(index, cells), band >= 0, band_blocks >= 1

  claim every i in 0..band_cells.size.ceil_div(block_size) {
    has_block(index, band * band_blocks + i, part_of(band_cells, i, block_size))
  }
}

proof fn parts_make_the_whole<N: Number>(
  rgba: [u8],
  parts: [Counts],
  cells: [N],
  size: Int,
  job: Job,
) {
  require size >= 1, rgba.size == cells.size * 4, parts.size == cells.size.ceil_div(size)
  require shows_parts(rgba, parts, cells, size, job)
  require every i in 0..parts.size { not gives_up(part_of(cells, i, size), job) }

  claim every counts: Counts {
    if is_total(counts, parts) { shows(rgba, counts, cells, job) }
  }

  first_parts_add_up(rgba, parts, parts.size, cells, size, job)
}

proof fn first_parts_add_up<N: Number>(
  rgba: [u8],
  parts: [Counts],
  count: Int,
  cells: [N],
  size: Int,
  job: Job,
) {
  spec end = min(count * size, cells.size)
  spec done = parts[..count]

  require size >= 1, rgba.size == cells.size * 4, 0 <= count <= parts.size
  require shows_parts(rgba, parts, cells, size, job)
  require every i in 0..parts.size { not gives_up(part_of(cells, i, size), job) }

  decreases count

  claim every i in 0..end {
    pixel_at(rgba, i) == pixel_for(F64(cells[i]), job.measure, job.palette)
  }

  claim done.sum(part => part.below) == cells[..end].count(cell => F64(cell) < job.measure.low)
  claim done.sum(part => part.above) == cells[..end].count(cell => F64(cell) > job.measure.high)
  claim done.sum(part => part.missing) == cells[..end].count(cell => F64(cell).is_nan())
  claim not job.is_positive_only or every i in 0..end { not F64(cells[i]) <= 0.0 }

  last = count - 1
  if last >= 0 {
    start = min(last * size, cells.size)
    first_parts_add_up(rgba, parts, last, cells, size, job)
    prove identical(part_of(cells, last, size), cells[start..end])
    prove part_of(rgba, last, size * 4) == rgba[start * 4..end * 4]
    unfold shows(part_of(rgba, last, size * 4), parts[last], part_of(cells, last, size), job)
    prove every i in start..end {
      pixel_at(rgba, i) == pixel_at(rgba[start * 4..end * 4], i - start)
    }
  }
}
