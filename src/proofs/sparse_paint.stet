// Why the cells that aren't listed can all be painted and counted as the common value.

part of sparse_paint

proof fn alike_values_share_a_pixel(a: F64, b: F64, measure: Ruler, palette: Palette) {
  claim if is_alike(a, b) {
    pixel_for(a, measure, palette) == pixel_for(b, measure, palette)
  }

  if a == b { ruler.equal_values_share_a_place(measure, a, b) }
}

proof fn unlisted_cells_add_to_the_counts<N: Number>(
  cells: [N],
  block: Block<N>,
  common: F64,
  measure: Ruler,
) {
  spec unlisted = cells.size - block.cells.size

  require block.is_complete, is_block_of(block, cells, common)

  claim cells.count(cell => F64(cell) < measure.low)
    == block.cells.count(cell => F64(cell) < measure.low)
      + if common < measure.low { unlisted } else { 0 }
  claim cells.count(cell => F64(cell) > measure.high)
    == block.cells.count(cell => F64(cell) > measure.high)
      + if common > measure.high { unlisted } else { 0 }
  claim cells.count(cell => F64(cell).is_nan())
    == block.cells.count(cell => F64(cell).is_nan()) + if common.is_nan() { unlisted } else { 0 }

  (offsets, listed) = (block.offsets, block.cells)
  unlisted_cells_count_as_common(cells, offsets, listed, common, value => value < measure.low)
  unlisted_cells_count_as_common(cells, offsets, listed, common, value => value > measure.high)
  unlisted_cells_count_as_common(cells, offsets, listed, common, value => value.is_nan())
}

proof fn unlisted_cells_count_as_common<N: Number>(
  cells: [N],
  offsets: [Int],
  listed: [N],
  common: F64,
  is_off: fn(F64) -> Bool,
) {
  require listed.size == offsets.size, is_rising(offsets)
  require every j, at in offsets { 0 <= at < cells.size and identical(listed[j], cells[at]) }
  require every at in 0..cells.size { offsets.has(at) or is_off(F64(cells[at])) == is_off(common) }
  decreases cells.size

  claim cells.count(cell => is_off(F64(cell)))
    == listed.count(cell => is_off(F64(cell)))
      + if is_off(common) { cells.size - listed.size } else { 0 }

  if cells.size > 0 {
    last = cells.size - 1
    kept = offsets.size - Int(offsets.last() == last)
    unlisted_cells_count_as_common(cells[..last], offsets[..kept], listed[..kept], common, is_off)
  }
}
