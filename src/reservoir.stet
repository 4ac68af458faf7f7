// Picks some of many items by reservoir sampling, so that each is as likely as any other to be
// kept.
//
// The first items fill the slots, and each later one draws a number, and takes that slot if there
// is one. The seed is fixed, so the draws are the same for every grid. The early ones are made when
// the program is built.

import random { Rng }

pub const slots = 4096

// Making more draws than this would slow down callers' builds.
const early_count = 1 << 19

// Each move is an item's position times `slots`, plus the slot that it takes.
type Draws { moves: List<u32>, rng: Rng }

const early = draw_early()

fn draw_early() -> Draws {
  var moves = List<u32>(), rng = random.new(0)
  for position in slots..early_count {
    slot = rng.below(position + 1)
    if slot < slots { moves.push(u32(position * slots + slot)) }
  }

  Draws { moves, rng }
}

// Returns the positions of the items to keep, out of `count`.
pub fn positions(count: Size) -> List<Int> {
  var kept = List.filled_by(min(count, slots), position => position)
  for move in early.moves {
    if move / slots >= count { break }
    kept[move % slots] = move / slots
  }

  var rng = copy early.rng
  for position in early_count..count {
    slot = rng.below(position + 1)
    if slot < slots { kept[slot] = position }
  }

  kept
}
