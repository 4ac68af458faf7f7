import /test/helpers { infinity, nan }

const largest = F64.max_value()

fn value_of(summary: Summary, row: [F64]) -> F64 {
  var tally = Tally {}
  for value in row { tally = tally.with_cell(value) }
  grid = Grid { cells: row, width: row.size, height: 1 }
  tally.value(summary, grid, Span { start: 0, end: row.size }, Span { start: 0, end: 1 })
}

test "a summary leaves out missing cells, and is missing only if they all are" {
  row = [nan, 4.0, -5.0, nan, 7.0]
  expect Summary.all.map(summary => value_of(summary, row)) == [7.0, -5.0, 2.0]

  summary = each(Summary.all)
  expect value_of(summary, [nan, nan]).is_nan()

  only = each(infinity, -infinity, largest, 5e-324, 0.0)
  expect value_of(summary, [nan, only, nan]) == only
}

test "the mean of equal cells is their value, however their sum rounds" {
  value = each(0.1, -0.7, 5e-324, 1e308, largest, -largest)
  expect value_of(:mean, List.filled(each(1..30), value)) == value
}

test "finite cells never overflow the mean" {
  expect value_of(:mean, [1e308, nan, 1.5e308]) == 1.25e308
  expect value_of(:mean, [largest, largest, -largest, -largest]) == 0.0
  expect value_of(:mean, [-largest, -largest, 0.0, 0.0]) == -largest / 2.0
}

test "an infinite cell is the mean, and the positive one wins" {
  expect value_of(:mean, [3.0, infinity]) == infinity
  expect value_of(:mean, [largest, largest, -infinity]) == -infinity
  expect value_of(:mean, [-infinity, infinity]) == infinity
  expect value_of(:mean, [infinity, -infinity]) == infinity
}
