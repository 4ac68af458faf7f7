// Takes a sample of a grid's finite values. The same grid always gives the same sample.

import parallel
import random
import ./blocks { block_size }
import ./ranks
import ./reservoir
import ./sparse { Index, is_index_of }

const full_size = reservoir.slots

// With fewer values than this, a sample of a larger grid says too little about it.
const enough = 256

pub data Sample {
  // The value that most cells have, if there is one, as zero often is in a grid of counts.
  background: F64?,
  // The other values, in no order. Kept apart, they aren't mistaken for outliers.
  values: List<F64>,
}

pub fn take_from<N: Number>(cells: [N]) -> Sample { take_with_index(cells).0 }

// If the grid had to be searched, this also returns what was found, so that painting needn't read
// the grid again.
pub fn take_with_index<N: Number>(cells: [N]) -> (Sample, Index<N>?) {
  claim is_index_of(result.1, cells)

  spread = picks_of(spread_over(cells))
  if is_enough(spread.values, cells.size) { return set_background_apart(spread, cells) }

  // The grid is nearly all missing, so it's searched for the cells that aren't.
  present = sparse.index_of(cells, none)
  (taken, _) = set_background_apart(picks_of(draw_from(present)), cells)

  // A second search may have been made, for the cells that aren't the background. The first index
  // is the one to paint from. The second can't stand in for a block that has a missing cell, and
  // here nearly every block has one.
  (taken, present)
}

// Some of a grid's cells, and the finite values among them.
type Picks<N: Number> { cells: List<N>, values: List<F64> }

fn picks_of<N: Number>(take cells: List<N>) -> Picks<N> {
  values = finite_values(cells)
  Picks { cells, values }
}

// A small grid's sample is all of it, so a search would find nothing more.
fn is_enough(values: [F64], grid_size: Size) -> Bool {
  grid_size <= full_size or values.size >= enough
}

// Makes a sample of the picks. If a background leaves too few other values, it searches the grid
// for more, and also returns what it found.
fn set_background_apart<N: Number>(take picks: Picks<N>, cells: [N]) -> (Sample, Index<N>?) {
  claim is_index_of(result.1, cells)

  var values = take picks.values
  background = ranks.majority(values) else return (Sample { background: none, values }, none)
  values.retain(value => value != background)
  if is_enough(values, cells.size) { return (Sample { background, values }, none) }

  // The search compares cells in their own type, so it needs one that holds the background.
  same = picks.cells.first_where(cell => F64(cell) == background) else panic("it was picked")
  others = sparse.index_of(cells, same)
  (Sample { background, values: finite_values(draw_from(others)) }, others)
}

simd fn finite_values<N: Number>(cells: [N]) -> List<F64> {
  if cells.count(cell => F64(cell).is_finite()) == cells.size {
    return cells.map(cell => F64(cell))
  }

  var values = List.filled(cells.size, 0.0), count = 0
  for cell in cells {
    values[count] = F64(cell)
    count += Int(F64(cell).is_finite())
  }

  values.truncate(count)
  values
}

// Where a grid doesn't divide evenly, the stretches with the earliest turns get an extra cell. A
// longer stretch is sampled more thinly, so those mustn't gather in any rows or columns.
const turns = shuffled_turns()

fn shuffled_turns() -> List<u16> {
  var order = List.filled_by(full_size, turn => u16(turn)), rng = random.new(0)
  rng.shuffle(edit order)
  order
}

// Cuts the grid into equal stretches, and reads one cell of each. The cell is picked at random,
// since a fixed stride could land in the same column every time.
fn spread_over<N: Number>(cells: [N]) -> List<N> {
  if cells.size <= full_size { return cells }

  var rng = random.new(0), start = 0
  places = turns.map(turn => {
    stretch = cells.size / full_size + Int(turn < cells.size % full_size)
    start += stretch
    start - stretch + rng.below(stretch)
  })

  // In a loop of their own, many reads can wait for memory at once, and more on several cores.
  if cells.size <= block_size {
    places.map(place => cells[place])
  } else {
    parallel.map(places, place => cells[place])
  }
}

// Samples the cells that a search found, for when they're too rare to hit by chance. Each is as
// likely as any other to be kept.
fn draw_from<N: Number>(index: Index<N>) -> List<N> {
  var found = 0
  starts = index.blocks.map(block => {
    found += block.cells.size
    found - block.cells.size
  })

  if found <= full_size { return index.blocks.flat_map(block => block.cells) }
  reservoir.positions(found).map(position => {
    i = starts.partition_point(start => start <= position) - 1
    index.blocks[i].cells[position - starts[i]]
  })
}
