// Paints a whole grid, on all cores.

part proofs/parallel_paint

import parallel
import ./blocks { block_size, part_of }
import ./choice { Candidates }
import ./counts { Counts, is_counted, is_total, total }
import ./palette { Palette }
import ./pixels { is_painted, pixel_at, pixel_for }
import ./ruler { Ruler }
import ./sample
import ./scale { Scale }
import ./sparse { Index, is_block_of, is_index_of }
import ./sparse_paint
import ./vector_paint

// The system clears a new picture's memory 2 MB at a time, as it's first written, and threads that
// write to the same page repeat that work. So each thread starts on a band of several pages, and
// only takes blocks from another's band when it has nothing else to do.
const blocks_per_band = 128

pub data Painted { scale: Scale, rgba: List<u8>, counts: Counts }

pub fn paint_on<N: Number>(cells: [N], scale: Scale, palette: Palette) -> Painted {
  claim identical(result.scale, scale)
  claim is_painted(result.rgba, cells, Ruler.new(scale, palette.ramp.top()), palette)
  claim is_counted(result.counts, cells, scale.low, scale.high)

  var rgba = blank(cells.size)
  counts = paint_any_cells(cells, none, scale, palette, edit rgba)
  Painted { scale, rgba, counts }
}

// Paints on the scale that `choose_scale` would choose.
pub fn choose_and_paint<N: Number>(cells: [N], palette: Palette) -> Painted {
  claim if result.scale.kind is :logarithmic {
    every cell in cells { not F64(cell) <= 0.0 }
  }

  claim is_painted(result.rgba, cells, Ruler.new(result.scale, palette.ramp.top()), palette)
  claim is_counted(result.counts, cells, result.scale.low, result.scale.high)

  // Clearing a picture of a few blocks takes as long as sampling it, so another thread does that.
  (surveyed, cleared) = if cells.size <= block_size {
    (survey(cells), blank(cells.size))
  } else {
    parallel.both_complete(() => survey(cells), () => blank(cells.size))
  }

  (found, index) = surveyed
  var rgba = cleared
  if found.logarithmic is some(scale)
      and paint_if_positive(cells, index, scale, palette, edit rgba) is some(counts) {
    return Painted { scale, rgba, counts }
  }

  counts = paint_any_cells(cells, index, found.even, palette, edit rgba)
  Painted { scale: found.even, rgba, counts }
}

fn survey<N: Number>(cells: [N]) -> (Candidates, Index<N>?) {
  claim result.0.even.kind != :logarithmic
  claim is_index_of(result.1, cells)

  (taken, index) = sample.take_with_index(cells)
  (choice.candidates_for(taken), index)
}

fn blank(pixels: Size) -> List<u8> { List.filled(pixels * 4, 0) }

// Paints on a logarithmic scale, but gives up if it meets a zero or a negative number. That saves
// reading the grid twice.
fn paint_if_positive<N: Number>(
  cells: [N],
  index: Index<N>?,
  scale: Scale,
  palette: Palette,
  edit rgba: [u8],
) -> Counts? {
  require rgba.size == cells.size * 4, scale.kind is :logarithmic
  proved require is_index_of(index, cells)

  claim if result is some(counts) {
    is_painted(rgba, cells, Ruler.new(scale, palette.ramp.top()), palette)
      and is_counted(counts, cells, scale.low, scale.high)
      and every cell in cells { not F64(cell) <= 0.0 }
  }

  (job, whole) = (Job.new(scale, palette), Part { cells, index, first_block: 0 })
  job.paint_part(whole, edit rgba, blocks_per_band, positive) catch _ { return none }
}

type NotPositive {}

// A zero or a negative number is below any logarithmic scale, so this check sees them all. It
// returns its value, since the prover can't follow a check that returns nothing.
inline fn positive(value: F64) -> F64 fails NotPositive {
  if value <= 0.0 { fail NotPositive {} }
  value
}

fn paint_any_cells<N: Number>(
  cells: [N],
  index: Index<N>?,
  scale: Scale,
  palette: Palette,
  edit rgba: [u8],
  band_blocks: Size = blocks_per_band,
) -> Counts {
  require rgba.size == cells.size * 4, band_blocks >= 1
  proved require is_index_of(index, cells)

  claim is_painted(rgba, cells, Ruler.new(scale, palette.ramp.top()), palette)
  claim is_counted(result, cells, scale.low, scale.high)

  (job, whole) = (Job.new(scale, palette), Part { cells, index, first_block: 0 })
  job.paint_part(whole, edit rgba, band_blocks, value => value)
}

// What each thread needs to know, besides its cells.
type Job { measure: Ruler, palette: read Palette }
  claim @measure.top == @palette.ramp.top()

fn Job.new(scale: Scale, palette: Palette) -> Job {
  Job { measure: Ruler.new(scale, palette.ramp.top()), palette }
}

// Some of a grid's blocks, and where they start in its index, if it has one.
type Part<N: Number> { cells: [N], index: read Index<N>?, first_block: Size }
  claim has_blocks(@index, @first_block, @cells)

// Returns one of the smaller parts that this is cut into, if each has this many blocks.
fn Part.piece(self, number: Size, blocks: Size) -> Part<N> {
  require blocks >= 1, number < @cells.size.ceil_div(blocks * block_size)

  claim identical(result.cells, part_of(@cells, number, blocks * block_size))

  cells = @cells.chunk_up_to(number, blocks * block_size)
  Part { cells, index: @index, first_block: @first_block + number * blocks }
}

// Shares a part among the threads, in pieces of this many blocks. A piece of several blocks is a
// band, and is shared again a block at a time.
//
// `check` is given each value of any block that has a cell below the scale. It hands the value
// back, or fails to stop the painting. With a check that can't fail, the painting can't either.
fn Job.paint_part<N: Number, E>(
  self,
  part: Part<N>,
  edit rgba: [u8],
  piece_blocks: Size,
  check: pure fn(F64) -> F64 fails E,
) -> Counts fails E {
  require rgba.size == part.cells.size * 4, piece_blocks >= 1
  decreases piece_blocks + Int(part.cells.size > block_size)

  claim if succeeds { shows(rgba, result, part.cells, self, check) }

  if 0 < part.cells.size <= block_size {
    counts = @paint_block(part, edit rgba)

    // The cells are still in the cache. Most blocks have none below the scale, and aren't searched.
    if counts.below > 0 { check_each(part.cells, check) }
    return counts
  }

  size = piece_blocks * block_size
  var by_piece = List.filled(part.cells.size.ceil_div(size), Counts {})

  // A piece whose check fails is never done, but then the whole loop fails.
  spec var is_done = List.filled(by_piece.size, false)
  parallel.each_index(by_piece.size, i => {
    invariant is_done.size == by_piece.size
    invariant every j in 0..i {
      if is_done[j] {
        shows_piece(rgba, by_piece[j], part.cells, j, size, self, check)
      }
    }

    edit piece_rgba = rgba.chunk_up_to(i, size * 4)
    by_piece[i] = @paint_part(part.piece(i, piece_blocks), edit piece_rgba, 1, check)
    spec is_done[i] = true
  })

  // No piece failed, or the loop would have.
  prove every j in 0..by_piece.size { is_done[j] }
  proof pieces_make_the_whole(rgba, by_piece, part.cells, size, self, check)
  total(by_piece)
}

// This doesn't take the check, since the prover can't follow a function that's passed through a
// parallel recursion into a `proved require`.
fn Job.paint_block<N: Number>(self, part: Part<N>, edit rgba: [u8]) -> Counts {
  require rgba.size == part.cells.size * 4, 0 < part.cells.size <= block_size

  claim is_painted(rgba, part.cells, @measure, @palette)
  claim is_counted(result, part.cells, @measure.low, @measure.high)

  if part.index is some(found) and found.blocks[part.first_block].is_complete {
    block = found.blocks[part.first_block]
    sparse_paint.paint_sparse_block(part.cells, block, found.common, @measure, @palette, edit rgba)
  } else {
    vector_paint.paint_block(part.cells, @measure, @palette, edit rgba)
  }
}

simd fn check_each<N: Number, E>(cells: [N], check: pure fn(F64) -> F64 fails E) fails E {
  claim succeeds == every cell in cells { check(F64(cell)) succeeds }

  for cell in cells { _ = check(F64(cell)) }
}
