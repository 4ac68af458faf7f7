// Paints a whole grid, on all cores.

import parallel
import ./paint as painting { Counts, block_size }
import ./palette { Palette }
import ./ruler { Ruler }
import ./scale { Scale }

// The system clears a new picture's memory 2 MB at a time, as it's first written, and threads that
// write to the same page repeat that work. So each thread starts on a band of several pages, and
// only takes blocks from another's band when it has nothing else to do.
const blocks_per_band = 128

pub fn paint<N: Number>(
  cells: [N],
  scale: Scale,
  palette: Palette,
  edit rgba: [u8],
  band_blocks: Size = blocks_per_band,
) -> Counts {
  require rgba.size == cells.size * 4, band_blocks >= 1

  measure = Ruler.new(scale, palette.ramp.top())
  band_size = band_blocks * block_size
  var blocks = List.filled(cells.size.ceil_div(block_size), Counts {})
  parallel.each_index(blocks.size.ceil_div(band_blocks), band => {
    band_cells = cells.chunk_up_to(band, band_size)
    edit band_rgba = rgba.chunk_up_to(band, band_size * 4)
    edit band_counts = blocks.chunk_up_to(band, band_blocks)
    parallel.each_index(band_counts.size, i => {
      band_counts[i] = painting.paint_block(
        band_cells.chunk_up_to(i, block_size),
        measure,
        palette,
        edit band_rgba.chunk_up_to(i, block_size * 4),
      )
    })
  })

  var counts = Counts {}
  for block in blocks { counts = counts.plus(block) }
  counts
}
