// Paints a whole grid, on all cores.

import parallel
import ./blocks { block_at, block_size }
import ./choice { Candidates }
import ./paint as painting { Counts }
import ./palette { Palette }
import ./ruler { Ruler }
import ./sample
import ./scale { Scale }
import ./sparse { Index, is_index_of }

// The system clears a new picture's memory 2 MB at a time, as it's first written, and threads that
// write to the same page repeat that work. So each thread starts on a band of several pages, and
// only takes blocks from another's band when it has nothing else to do.
const blocks_per_band = 128

pub data Painted { scale: Scale, rgba: List<u8>, counts: Counts }

pub fn paint_on<N: Number>(cells: [N], scale: Scale, palette: Palette) -> Painted {
  var rgba = blank(cells.size)
  counts = paint(cells, none, scale, palette, edit rgba)
  Painted { scale, rgba, counts }
}

// Paints on the scale that `choose_scale` would choose.
pub fn choose_and_paint<N: Number>(cells: [N], palette: Palette) -> Painted {
  tested claim if result.scale.kind is :logarithmic {
    every cell in cells { not F64(cell) <= 0.0 }
  }

  // Clearing a picture of a few blocks takes as long as sampling it, so another thread does that.
  (surveyed, cleared) = if cells.size <= block_size {
    (survey(cells), blank(cells.size))
  } else {
    parallel.both_complete(() => survey(cells), () => blank(cells.size))
  }

  (found, index) = surveyed
  var rgba = cleared
  if found.logarithmic is some(scale)
      and paint_if_positive(cells, index, scale, palette, edit rgba) is some(counts) {
    return Painted { scale, rgba, counts }
  }

  counts = paint(cells, index, found.even, palette, edit rgba)
  Painted { scale: found.even, rgba, counts }
}

fn survey<N: Number>(cells: [N]) -> (Candidates, Index<N>?) {
  claim is_index_of(result.1, cells)

  (taken, index) = sample.take_with_index(cells)
  (choice.candidates_for(taken), index)
}

fn blank(pixels: Size) -> List<u8> { List.filled(pixels * 4, 0) }

type NotPositive {}

// Paints on a logarithmic scale, but gives up if it meets a zero or a negative number. That saves
// reading the grid twice. Such a cell falls off the low end, so most blocks needn't be searched.
fn paint_if_positive<N: Number>(
  cells: [N],
  index: Index<N>?,
  scale: Scale,
  palette: Palette,
  edit rgba: [u8],
) -> Counts? {
  require rgba.size == cells.size * 4, scale.kind is :logarithmic
  proved require is_index_of(index, cells)

  paint_checking(cells, index, scale, palette, edit rgba, blocks_per_band, (block, counts) => {
    if counts.below > 0 and choice.has_zero_or_less(block) { fail NotPositive {} }
  }) catch _ {
    return none
  }
}

fn paint<N: Number>(
  cells: [N],
  index: Index<N>?,
  scale: Scale,
  palette: Palette,
  edit rgba: [u8],
  band_blocks: Size = blocks_per_band,
) -> Counts {
  require rgba.size == cells.size * 4, band_blocks >= 1
  proved require is_index_of(index, cells)

  paint_checking(cells, index, scale, palette, edit rgba, band_blocks, (_, _) => {})
}

// Calls `check` on each block after painting it, while its cells are still in the cache.
fn paint_checking<N: Number, E>(
  cells: [N],
  index: Index<N>?,
  scale: Scale,
  palette: Palette,
  edit rgba: [u8],
  band_blocks: Size,
  check: pure fn([N], Counts) fails E,
) -> Counts fails E {
  require rgba.size == cells.size * 4, band_blocks >= 1
  proved require is_index_of(index, cells)

  measure = Ruler.new(scale, palette.ramp.top())
  band_size = band_blocks * block_size
  var by_block = List.filled(cells.size.ceil_div(block_size), Counts {})
  parallel.each_index(by_block.size.ceil_div(band_blocks), band => {
    band_cells = cells.chunk_up_to(band, band_size)
    edit band_rgba = rgba.chunk_up_to(band, band_size * 4)
    edit band_counts = by_block.chunk_up_to(band, band_blocks)
    parallel.each_index(band_counts.size, i => {
      block_cells = band_cells.chunk_up_to(i, block_size)
      edit block_rgba = band_rgba.chunk_up_to(i, block_size * 4)
      number = band * band_blocks + i
      prove identical(block_cells, block_at(cells, number))
      band_counts[i] = if index is some(found) and found.blocks[number].is_complete {
        painting.paint_sparse_block(
          block_cells,
          found.blocks[number],
          found.common,
          measure,
          palette,
          edit block_rgba,
        )
      } else {
        painting.paint_block(block_cells, measure, palette, edit block_rgba)
      }

      check(block_cells, band_counts[i])
    })
  })

  var counts = Counts {}
  for block in by_block { counts = counts.plus(block) }
  counts
}
