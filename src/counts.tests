test "each count is added up apart from the others" {
  (first, second) = (Counts { below: 1, above: 20, missing: 300 }, Counts { above: 4, missing: 5 })
  expect first.plus(second) == Counts { below: 1, above: 24, missing: 305 }
  expect second.times(3) == Counts { above: 12, missing: 15 }
  expect total([first, second, second]) == Counts { below: 1, above: 28, missing: 310 }
  expect total([]) == Counts {}
}
