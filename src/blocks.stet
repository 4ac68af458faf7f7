// How a grid is cut up for threads, and the order in which a thread reads its piece.

// A block is about ten microseconds' work, which is enough to hand to a thread.
pub const block_size = 1 << 14

// One of a list's parts of this size. The last may be short.
pub spec fn part_of<N: Number>(items: [N], number: Int, size: Int) -> [N] {
  start = (number * size).clamp(0, items.size)
  items[start..(start + size).clamp(start, items.size)]
}

// Reading memory takes longer than any of the arithmetic, so cells are asked for this far ahead.
pub const prefetch_distance = 128

// A processor fetches more at once if it's reading from several pages.
const streams = 4

// Returns the row to read at each step, so as to go through several runs of rows side by side.
pub inline fn interleaved(step: Size, rows: Size) -> Size {
  require step < rows

  claim result < rows
  claim every row in 0..rows { (row == result) == (step_of(row, rows) == step) }

  run = rows / streams
  if step < run * streams { step % streams * run + step / streams } else { step }
}

// The step at which a row is read.
pub spec fn step_of(row: Int, rows: Int) -> Int {
  claim if 0 <= row < rows { 0 <= result < rows }

  run = rows / streams
  if 0 <= row < run * streams { row % run * streams + row / run } else { row }
}

pub proof fn each_row_is_read_once(row: Size, rows: Size) {
  require row < rows

  claim 0 <= step_of(row, rows) < rows
  claim every step in 0..rows {
    (interleaved(step, rows) == row) == (step == step_of(row, rows))
  }
}
