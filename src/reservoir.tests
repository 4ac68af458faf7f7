fn plain_positions(count: Size) -> List<Int> {
  var kept = List<Int>(), rng = random.new(0)
  for position in 0..count {
    if position < slots {
      kept.push(position)
    } else if edit kept.get(rng.below(position + 1)) is some(slot) {
      slot = position
    }
  }

  kept
}

test "the early draws, and those after them, keep what drawing one at a time does" {
  count = each(0, 1, slots, slots + 1, slots + 2, 50_000, early_count, early_count + 9999)
  expect positions(count) == plain_positions(count)
}
