// Paints a block of a sparse grid from the list that its search made, without reading it again.

part proofs/sparse_paint

import cpu/simd512
import ./blocks { block_size, interleaved, prefetch_distance, step_of }
import ./counts { Counts, is_counted }
import ./palette { Palette }
import ./pixels { is_painted, pixel_at, pixel_for, set_pixel }
import ./ruler { Ruler }
import ./sparse { Block, is_alike, is_block_of, is_rising }
import ./vector_paint { lanes, paint_block }

// Paints a block whose cells all hold `common`, but for those that are listed. It doesn't read
// `cells`.
pub fn paint_sparse_block<N: Number>(
  cells: [N],
  block: Block<N>,
  common: F64,
  measure: Ruler,
  palette: Palette,
  edit rgba: [u8],
) -> Counts {
  require rgba.size == cells.size * 4, block.cells.size <= min(cells.size, block_size)
  proved require measure.top == palette.ramp.top()
  proved require block.is_complete, is_block_of(block, cells, common)

  claim is_painted(rgba, cells, measure, palette)
  claim is_counted(result, cells, measure.low, measure.high)

  var pixel = [u8(0); 4]
  one = paint_block([common], measure, palette, edit pixel)
  fill(edit rgba, pixel.load_le32(0))
  prove every at in 0..cells.size {
    block.offsets.has(at) or pixel_at(rgba, at) == pixel_for(F64(cells[at]), measure, palette)
  } by {
    alike_values_share_a_pixel(F64(cells[at]), common, measure, palette)
  }

  var pixels = List.filled(block.cells.size * 4, u8(0))
  listed = paint_block(block.cells, measure, palette, edit pixels)
  for i, offset in block.offsets {
    invariant every at in 0..cells.size {
      block.offsets[i..].has(at)
        or pixel_at(rgba, at) == pixel_for(F64(cells[at]), measure, palette)
    }

    set_pixel(edit rgba, offset, pixels.load_le32(i * 4))
  }

  proof unlisted_cells_add_to_the_counts(cells, block, common, measure)
  listed.plus(one.times(cells.size - block.cells.size))
}

simd fn fill(edit rgba: [u8], pixel: u32) {
  claim every i in 0..rgba.size / 4 { pixel_at(rgba, i) == pixel }

  simd512.enable()
  rows = rgba.size / 4 / lanes
  for step in 0..rows {
    invariant every i in 0..rows * lanes {
      if step_of(i / lanes, rows) < step { pixel_at(rgba, i) == pixel }
    }

    at = interleaved(step, rows) * lanes

    // There's nothing to compute, so this gets through a row sooner, and has to ask further ahead.
    for k in 0..lanes by 16 { rgba.prefetch((at + 2 * prefetch_distance + k) * 4) }
    spec before = rgba
    for k in 0..lanes {
      invariant every i in 0..rgba.size / 4 {
        pixel_at(rgba, i) == if at <= i < at + k { pixel } else { pixel_at(before, i) }
      }

      set_pixel(edit rgba, at + k, pixel)
    }
  }

  for i in rows * lanes..rgba.size / 4 {
    invariant every j in 0..i { pixel_at(rgba, j) == pixel }

    set_pixel(edit rgba, i, pixel)
  }
}
