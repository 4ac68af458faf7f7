import ./plain_sample
import ./sparse
import /test/helpers { infinity, nan }

test "a small grid's sample is all of its finite values" {
  expect take_from([3.0, nan, -1.0, infinity, 2.0])
    == Sample { background: none, values: [3.0, -1.0, 2.0] }
  expect take_from(List.filled_by(4096, i => i)).values == List.filled_by(4096, i => F64(i))
  expect take_from(List<F64>()) == Sample { background: none, values: [] }
}

test "a large grid's sample reaches from its start to its end" {
  size = each(4097, 8191, 100_000)
  values = take_from(List.filled_by(size, i => i)).values
  expect values.size == 4096 and values[0] < 25.0 and values[4095] >= F64(size - 25)
}

test "a sample sees every column, even when the stride is the grid's width" {
  values = take_from(List.filled_by(32 * 4096, i => i % 32)).values
  expect every_count_is_near(values, 32, 128)
}

// Each cell holds its own position. The sample may be out by a hundredth of its size.
test "any run of rows, and any column, has its share of the sample" (seed: u32) {
  var rng = random.new(seed)
  size = 4097 + rng.below([4096, 30_000][rng.below(2)])
  places = take_from(List.filled_by(size, i => i)).values.map(value => value.to_int_clamped())
  expect Set.of(places).size == 4096

  for end in 0..size by 500 {
    expect (places.count(place => place < end) - 4096 * end / size).abs() <= 41
  }

  // A column's share is left more to chance, so it may be out by four times that.
  for width in 2..=6 {
    for column in 0..width {
      expect (places.count(place => place % width == column) - 4096 / width).abs() <= 164
    }
  }
}

fn every_count_is_near(values: [F64], kinds: Size, expected: Int) -> Bool {
  List
    .filled_by(kinds, kind => values.count(value => value == F64(kind)))
    .all(count => expected * 2 / 3 < count < expected * 3 / 2)
}

test "the few values of a grid that's nearly all missing are found" {
  var cells = List.filled(100_000, nan)
  (cells[17], cells[99_999]) = (5.0, 4.0)
  taken = take_from(cells)
  expect taken.background is none and taken.values == [5.0, 4.0]
}

test "the few values on a background are found" {
  var cells = List.filled_by(100_000, i => if i % 2 == 0 { 0.0 } else { -0.0 })
  (cells[17], cells[500], cells[99_999]) = (5.0, nan, 4.0)
  taken = take_from(cells)
  expect taken.background == 0.0 and taken.values == [5.0, 4.0]
}

test "a grid that's searched twice keeps the index that can stand in for its blocks" {
  var cells = List.filled_by(3 * block_size, i => if i % 100 == 0 { 7.0 } else { nan })
  cells[1] = 4.0
  (taken, index) = take_with_index(cells)
  expect taken == Sample { background: 7.0, values: [4.0] }
  expect index is some(found) and found.blocks.all(block => block.is_complete)
}

test "a value is the background only if more than half of the cells have it" {
  expect take_from([7, 7, 1, 9]).background is none
  expect take_from([7, 7, 1, 9, 7]) == Sample { background: 7.0, values: [1.0, 9.0] }
}

test "a search that finds more than it can keep doesn't favor the grid's start" {
  cells = List.filled_by(40_000, i => i / 10_000)
  values = finite_values(draw_from(sparse.index_of(cells, none)))
  expect values.size == 4096 and every_count_is_near(values, 4, 1024)
}

fn expect_plain_sample<N: Number>(cells: [N]) {
  taken = take_from(cells)
  expect (taken.background, taken.values.sorted()) == plain_sample.take_from(cells)
}

test "the sample is the one that plain loops take" (seed: u32) {
  var rng = random.new(seed)
  cells = helpers.sparse_cells(rng.below([300, 6000, 3 * block_size][rng.below(3)]), edit rng)
  expect_plain_sample(cells)
  expect_plain_sample(cells.map(cell => F32(cell)))
  expect_plain_sample(cells.map(cell => u16(cell.to_int_clamped(0, 999))))
}

test "a search that finds more than it can keep picks what a plain loop does" {
  common = each(nan, 0.0)
  expect_plain_sample(List.filled_by(150_001, i => if i % 23 == 0 { F64(i) } else { common }))
}

test "integers that are the same F64 as the background are part of it" {
  expect_plain_sample(List.filled_by(9000, i => if i % 99 == 0 { i } else { (1 << 60) + i % 7 }))
}
