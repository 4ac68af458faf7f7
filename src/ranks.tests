import random
import /test/helpers

// Returns finite values, which may have many ties, and may be in order.
fn any_values(edit rng: random.Rng) -> List<F64> {
  pool = helpers.any_cells(1 + rng.below(1 << rng.below(10)), edit rng).filter(x => x.is_finite())
    + [1.0]
  values = List.filled_by(1 + rng.below(1 << rng.below(10)), _ => pool[rng.below(pool.size)])
  if rng.chance(0.3) { values.sorted() } else { values }
}

test "the lowest and highest values are the ends of the sorted list" (seed: u32) {
  var rng = random.new(seed)
  values = any_values(edit rng)
  count = 1 + rng.below(min(values.size, columns))
  expect lowest(values, count) == values.sorted()[..count]
  expect highest(values, count) == values.sorted().reversed()[..count]
}

test "a majority of one is found, wherever its cells are, and a half isn't one" (seed: u32) {
  var rng = random.new(seed)
  (half, rivals) = (rng.below(100), 1 + rng.below(3))
  var values = List.filled(half, 7.0) + List.filled_by(half, _ => F64(rng.below(rivals)))
  if rng.chance(0.7) { rng.shuffle(edit values) }
  expect majority(values) is none

  values.insert(rng.below(values.size + 1), 7.0)
  expect majority(values) == 7.0
}

expect majority([0.0, -0.0, 1.0]) == 0.0
