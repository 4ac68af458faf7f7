// Paints a whole grid, on all cores.

import parallel
import ./paint as painting { Counts, block_size }
import ./palette { Palette }
import ./ruler { Ruler }
import ./scale { Scale }
import ./sparse { Index }

// The system clears a new picture's memory 2 MB at a time, as it's first written, and threads that
// write to the same page repeat that work. So each thread starts on a band of several pages, and
// only takes blocks from another's band when it has nothing else to do.
const blocks_per_band = 128

// If there's an index, it has to be of these cells.
pub fn paint<N: Number>(
  cells: [N],
  index: Index?,
  scale: Scale,
  palette: Palette,
  edit rgba: [u8],
  band_blocks: Size = blocks_per_band,
) -> Counts {
  require rgba.size == cells.size * 4, band_blocks >= 1

  measure = Ruler.new(scale, palette.ramp.top())
  band_size = band_blocks * block_size
  var blocks = List.filled(cells.size.ceil_div(block_size), Counts {})
  parallel.each_index(blocks.size.ceil_div(band_blocks), band => {
    band_cells = cells.chunk_up_to(band, band_size)
    edit band_rgba = rgba.chunk_up_to(band, band_size * 4)
    edit band_counts = blocks.chunk_up_to(band, band_blocks)
    parallel.each_index(band_counts.size, i => {
      block_cells = band_cells.chunk_up_to(i, block_size)
      edit block_rgba = band_rgba.chunk_up_to(i, block_size * 4)
      number = band * band_blocks + i
      band_counts[i] = if index is some(found) and found.blocks[number].is_complete {
        painting.paint_sparse_block(
          block_cells,
          found.common,
          found.blocks[number].offsets,
          measure,
          palette,
          edit block_rgba,
        )
      } else {
        painting.paint_block(block_cells, measure, palette, edit block_rgba)
      }
    })
  })

  var counts = Counts {}
  for block in blocks { counts = counts.plus(block) }
  counts
}
