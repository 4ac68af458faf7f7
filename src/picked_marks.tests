fn rating(room: F64, distance_to_wish: F64) -> Rating {
  Rating { color: white, room, distance_to_wish }
}

test "of two colors that stand out, the one nearer to the wish is better, whatever their room" {
  (near, far) = (rating(0.15, 0.1), rating(0.9, 0.2))
  expect is_better(near, far) and not is_better(far, near)
}

test "a color that doesn't stand out is worse than any with more room" {
  (cramped, roomier) = (rating(0.13, 0.0), rating(each(0.14, 0.15), 0.9))
  expect is_better(roomier, cramped) and not is_better(cramped, roomier)
}

test "of two colors with the same room, the one nearer to the wish is better" {
  (near, far) = (rating(0.13, 0.1), rating(0.13, 0.2))
  expect is_better(near, far) and not is_better(far, near) and not is_better(near, near)
}
