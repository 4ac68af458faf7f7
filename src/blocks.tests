expect List.filled_by(10, step => interleaved(step, 10)) == [0, 2, 4, 6, 1, 3, 5, 7, 8, 9]

test "every row is read once" (rows: u8) {
  order = List.filled_by(rows, step => interleaved(step, rows))
  expect order.sorted() == List.filled_by(rows, row => row)
}
