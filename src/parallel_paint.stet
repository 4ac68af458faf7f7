// Paints a whole grid, on all cores.

part proofs/parallel_paint

import parallel
import ./blocks { block_size, part_of }
import ./choice { Candidates }
import ./counts { Counts, is_counted, is_total, total }
import ./palette { Palette }
import ./pixels { is_painted, pixel_at, pixel_for }
import ./ruler { Ruler }
import ./sample
import ./scale { Scale }
import ./sparse { Index, is_block_of, is_index_of }
import ./sparse_paint
import ./vector_paint

// The system clears a new picture's memory 2 MB at a time, as it's first written, and threads that
// write to the same page repeat that work. So each thread starts on a band of several pages, and
// only takes blocks from another's band when it has nothing else to do.
const blocks_per_band = 128

pub data Painted { scale: Scale, rgba: List<u8>, counts: Counts }

pub fn paint_on<N: Number>(cells: [N], scale: Scale, palette: Palette) -> Painted {
  claim identical(result.scale, scale)
  claim is_painted(result.rgba, cells, Ruler.new(scale, palette.ramp.top()), palette)
  claim is_counted(result.counts, cells, scale.low, scale.high)

  var rgba = blank(cells.size)
  counts = paint_any_cells(cells, none, scale, palette, edit rgba)
  Painted { scale, rgba, counts }
}

// Paints on the scale that `choose_scale` would choose.
pub fn choose_and_paint<N: Number>(cells: [N], palette: Palette) -> Painted {
  claim if result.scale.kind is :logarithmic {
    every cell in cells { not F64(cell) <= 0.0 }
  }

  claim is_painted(result.rgba, cells, Ruler.new(result.scale, palette.ramp.top()), palette)
  claim is_counted(result.counts, cells, result.scale.low, result.scale.high)

  // Clearing a picture of a few blocks takes as long as sampling it, so another thread does that.
  (surveyed, cleared) = if cells.size <= block_size {
    (survey(cells), blank(cells.size))
  } else {
    parallel.both_complete(() => survey(cells), () => blank(cells.size))
  }

  (found, index) = surveyed
  var rgba = cleared
  if found.logarithmic is some(scale)
      and paint_if_positive(cells, index, scale, palette, edit rgba) is some(counts) {
    return Painted { scale, rgba, counts }
  }

  counts = paint_any_cells(cells, index, found.even, palette, edit rgba)
  Painted { scale: found.even, rgba, counts }
}

fn survey<N: Number>(cells: [N]) -> (Candidates, Index<N>?) {
  claim result.0.even.kind != :logarithmic
  claim is_index_of(result.1, cells)

  (taken, index) = sample.take_with_index(cells)
  (choice.candidates_for(taken), index)
}

fn blank(pixels: Size) -> List<u8> { List.filled(pixels * 4, 0) }

type NotPositive {}

// Paints on a logarithmic scale, but gives up if it meets a zero or a negative number. That saves
// reading the grid twice.
fn paint_if_positive<N: Number>(
  cells: [N],
  index: Index<N>?,
  scale: Scale,
  palette: Palette,
  edit rgba: [u8],
) -> Counts? {
  require rgba.size == cells.size * 4, scale.kind is :logarithmic
  proved require is_index_of(index, cells)

  claim if result is some(counts) {
    is_painted(rgba, cells, Ruler.new(scale, palette.ramp.top()), palette)
      and is_counted(counts, cells, scale.low, scale.high)
      and every cell in cells { not F64(cell) <= 0.0 }
  }

  Job.new(scale, palette, true).paint_bands(cells, index, edit rgba, blocks_per_band) catch _ {
    return none
  }
}

fn paint_any_cells<N: Number>(
  cells: [N],
  index: Index<N>?,
  scale: Scale,
  palette: Palette,
  edit rgba: [u8],
  band_blocks: Size = blocks_per_band,
) -> Counts {
  require rgba.size == cells.size * 4, band_blocks >= 1
  proved require is_index_of(index, cells)

  claim is_painted(rgba, cells, Ruler.new(scale, palette.ramp.top()), palette)
  claim is_counted(result, cells, scale.low, scale.high)

  job = Job.new(scale, palette, false)
  job.paint_bands(cells, index, edit rgba, band_blocks) catch _ { panic("any cell is allowed") }
}

// What each thread needs to know, besides its cells.
type Job { measure: Ruler, palette: read Palette, is_positive_only: Bool }
  claim @measure.top == @palette.ramp.top()
  claim not @is_positive_only or @measure.low > 0.0

fn Job.new(scale: Scale, palette: Palette, is_positive_only: Bool) -> Job {
  require not is_positive_only or scale.kind is :logarithmic

  Job { measure: Ruler.new(scale, palette.ramp.top()), palette, is_positive_only }
}

fn Job.paint_bands<N: Number>(
  self,
  cells: [N],
  index: Index<N>?,
  edit rgba: [u8],
  band_blocks: Size,
) -> Counts fails NotPositive {
  require rgba.size == cells.size * 4, band_blocks >= 1
  proved require is_index_of(index, cells)

  claim if succeeds { shows(rgba, result, cells, self) }

  band_size = band_blocks * block_size
  var by_band = List.filled(cells.size.ceil_div(band_size), Counts {})
  parallel.each_index(by_band.size, band => {
    invariant shows_parts(rgba, by_band[..band], cells, band_size, self)

    band_cells = cells.chunk_up_to(band, band_size)
    edit band_rgba = rgba.chunk_up_to(band, band_size * 4)
    proof a_band_has_its_blocks(index, cells, band, band_blocks)
    by_band[band] = @paint_band(band_cells, index, band * band_blocks, edit band_rgba)
  })

  proof parts_make_the_whole(rgba, by_band, cells, band_size, self)
  total(by_band)
}

// The band starts at the index's block `first`.
fn Job.paint_band<N: Number>(
  self,
  cells: [N],
  index: Index<N>?,
  first: Size,
  edit rgba: [u8],
) -> Counts fails NotPositive {
  require rgba.size == cells.size * 4
  proved require every i in 0..cells.size.ceil_div(block_size) {
    has_block(index, first + i, part_of(cells, i, block_size))
  }

  claim if succeeds { shows(rgba, result, cells, self) }
  claim fails == gives_up(cells, self)

  var by_block = List.filled(cells.size.ceil_div(block_size), Counts {})
  parallel.each_index(by_block.size, i => {
    invariant shows_parts(rgba, by_block[..i], cells, block_size, self)

    block_cells = cells.chunk_up_to(i, block_size)
    edit block_rgba = rgba.chunk_up_to(i, block_size * 4)
    by_block[i] = @paint_block(block_cells, index, first + i, edit block_rgba)
  })

  proof parts_make_the_whole(rgba, by_block, cells, block_size, self)
  total(by_block)
}

// Paints one block, and then checks it while its cells are still in the cache.
fn Job.paint_block<N: Number>(
  self,
  cells: [N],
  index: Index<N>?,
  number: Size,
  edit rgba: [u8],
) -> Counts fails NotPositive {
  require rgba.size == cells.size * 4, cells.size <= block_size
  proved require has_block(index, number, cells)

  claim if succeeds { shows(rgba, result, cells, self) }
  claim fails == gives_up(cells, self)

  counts = if index is some(found) and found.blocks[number].is_complete {
    sparse_paint.paint_sparse_block(
      cells,
      found.blocks[number],
      found.common,
      @measure,
      @palette,
      edit rgba,
    )
  } else {
    vector_paint.paint_block(cells, @measure, @palette, edit rgba)
  }

  // A zero or a negative number falls off the low end, so most blocks needn't be searched.
  if @is_positive_only and counts.below > 0 and choice.has_zero_or_less(cells) {
    fail NotPositive {}
  }

  counts
}
