import random
import ./choice
import ./sparse
import /test/helpers { infinity, nan, sunset }

test "bands and blocks make the picture that one thread would" {
  var rng = random.new(1)
  scale = Scale.covering(:straight, 0.5, 700.0)
  size = each(0, block_size, 2 * block_size, 5 * block_size) + each(0, 77)
  cells = List.filled_by(size, _ => if rng.chance(0.1) { nan } else { rng.float() * 900.0 - 50.0 })

  var banded = List.filled(size * 4, u8(0)), whole = List.filled(size * 4, u8(0xff))
  expect paint_any_cells(cells, none, scale, sunset, edit banded, 2)
    == vector_paint.paint(cells, scale, sunset, edit whole)
  expect banded == whole
}

test "an index doesn't change the picture or the counts" (seed: u32) {
  var rng = random.new(seed)
  cells = helpers.sparse_cells(1 + rng.below([2000, 4 * block_size][rng.below(2)]), edit rng)
  index = sparse.index_of(cells, if cells[0].is_finite() { cells[0] } else { none })
  scale = if rng.chance(0.5) { helpers.any_scale(edit rng) } else { choice.choose_scale(cells) }

  var indexed = List.filled(cells.size * 4, u8(0)), whole = List.filled(cells.size * 4, u8(0xff))
  expect paint_any_cells(cells, index, scale, sunset, edit indexed, 2)
    == paint_any_cells(cells, none, scale, sunset, edit whole)
  expect indexed == whole
}

fn expect_chosen_and_painted(cells: [F64]) -> Scale {
  together = choose_and_paint(cells, sunset)
  var apart = List.filled(cells.size * 4, u8(0xff))
  chosen = choice.choose_scale(cells)
  expect (together.scale.kind, together.scale.numbers) == (chosen.kind, chosen.numbers)
  expect together.counts == vector_paint.paint(cells, chosen, sunset, edit apart)
  expect together.rgba == apart
  together.scale
}

test "choosing while painting gives what choosing and then painting does" (seed: u32) {
  var rng = random.new(seed)
  size = rng.below([300, 6000, 3 * block_size][rng.below(3)])
  _ = expect_chosen_and_painted(
    if rng.chance(0.5) {
      helpers.any_cells(size, edit rng)
    } else {
      helpers.sparse_cells(size, edit rng)
    }
  )
}

test "one zero or negative cell that the sample missed undoes a logarithmic picture" {
  (size, every_nth) = (2 * block_size + 5, each(1, 50))
  var cells = List.filled_by(size, i => if i % every_nth == 0 {
    F64(10).pow(6.0 * F64(i) / F64(size))
  } else {
    nan
  })

  // A positive cell can fall off the low end too.
  cells[9] = 1e-300
  expect expect_chosen_and_painted(cells).kind == :logarithmic

  cells[each(0, block_size + 1, size - 1)] = each(0.0, -0.0, -5e-324, -infinity)
  expect expect_chosen_and_painted(cells).kind == :straight
}

fn whole_of(cells: [F64]) -> Part<F64> { Part { cells, index: none, first_block: 0 } }

test "painting gives up for a zero in any band, and not for a positive cell that falls off" {
  job = Job.new(Scale.covering(:logarithmic, 1.0, 100.0), sunset)
  var cells = List.filled(4 * block_size + 5, 10.0), rgba = List.filled(cells.size * 4, u8(0))
  at = each(0, 3 * block_size, cells.size - 1)
  cells[at] = 5e-324
  expect job.paint_part(whole_of(cells), edit rgba, 2, positive) == Counts { below: 1 }

  cells[at] = 0.0
  expect job.paint_part(whole_of(cells), edit rgba, 2, positive) fails NotPositive {}
}
