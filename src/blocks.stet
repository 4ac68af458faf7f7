// How a grid is cut up for threads, and the order in which a thread reads its piece.

// A block is about ten microseconds' work, which is enough to hand to a thread.
pub const block_size = 1 << 14

// Reading memory takes longer than any of the arithmetic, so cells are asked for this far ahead.
pub const prefetch_distance = 128

// A processor fetches more at once if it's reading from several pages.
const streams = 4

// Returns the row to read at each step, so as to go through several runs of rows side by side.
pub inline fn interleaved(step: Size, rows: Size) -> Size {
  require step < rows

  claim result < rows

  run = rows / streams
  if step < run * streams { step % streams * run + step / streams } else { step }
}
