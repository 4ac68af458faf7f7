import random
import ./plain_choice
import /test/helpers { in_words, infinity, nan }

fn chosen<N: Number>(cells: [N]) -> Text { in_words(choose_scale(cells)) }

// Values spread evenly by ratio, from 1 to just under a million.
fn by_ratio(size: Size) -> List<F64> {
  List.filled_by(size, i => F64(10).pow(6.0 * F64(i) / F64(size)))
}

test "evenly spread values get a straight scale, however near zero they start" {
  expect chosen(List.filled_by(20_000, i => 1e-6 + F64(i) / 201.0)) == "straight 0 100"
  expect chosen([1003, 1011, 1027]) == "straight 1000 1030"
  expect chosen([-3.0, -20.0, -48.0]) == "straight -50 0"
}

test "values of many sizes get a logarithmic scale" {
  expect chosen(by_ratio(20_000)) == "logarithmic 1 1000000"
  expect chosen([1.0, nan, 10.0, 100.0, infinity]) == "logarithmic 1 100"
  expect chosen([u16(1), 2, 3, 99]) == "straight 0 100"
  expect chosen([1, 12, 100]) == "straight 0 100"
}

test "values on both sides of zero get a two-sided scale, unless one side is slight" {
  expect chosen([-3.2, 0.5, 4.4]) == "two_sided -5 5"
  expect chosen([F32(-10), 40]) == "two_sided -40 40"
  expect chosen([-9, 40]) == "straight -10 40"
  expect chosen([-40, 9]) == "straight -40 10"
}

test "one zero or negative cell rules out a logarithmic scale, wherever it is" {
  var cells = by_ratio(50_003)
  cells[each(0, 31_337, 50_002)] = each(0.0, -0.0, -5e-324, -1.0, -infinity)
  expect choose_scale(cells).kind == :straight
}

test "a zero rules out a logarithmic scale even if the bulk's ratio overflows" {
  var cells = List.filled_by(200, i => F64(10).powi(3 * i - 300))
  cells[0] = 0.0
  expect choose_scale(cells).kind == :straight
}

test "a zero rules out a logarithmic scale even if the outliers' fence underflows to it" {
  var cells = by_ratio(200).map(cell => cell * 1e-320)
  expect choose_scale(cells).kind == :logarithmic
  cells[0] = 0.0
  expect choose_scale(cells).kind == :straight
}

test "far outliers don't stretch the scale, but a near peak does" {
  var cells = List.filled_by(1000, i => F64(i % 50))
  (cells[3], cells[4]) = (1e9, -1e9)
  expect chosen(cells) == "straight 0 50"
  cells[5] = 88.0
  expect chosen(cells) == "straight 0 90"

  cells = by_ratio(1000)
  (cells[3], cells[4]) = (1e30, 1e-30)
  expect chosen(cells) == "logarithmic 1 1000000"
}

test "a few values on a background set the scale" {
  var cells = List.filled(100_000, 0.0)
  (cells[12], cells[77_777]) = (340.0, 12.0)
  expect chosen(cells) == "straight 0 350"
}

// Returns the scale, and how many cells are below and above it.
fn fallen(cells: [F64]) -> (Text, Int, Int) {
  scale = choose_scale(cells)
  (chosen(cells), cells.count(cell => cell < scale.low), cells.count(cell => cell > scale.high))
}

test "a small table's scale leaves out one bad reading at each end, but not two" {
  var cells = List.filled_by(12 * 7, i => F64(15 + i % 11))
  cells[0] = 9999.0
  expect fallen(cells) == ("straight 15 25", 0, 1)
  cells[1] = -9999.0
  expect fallen(cells) == ("straight 15 25", 1, 1)
  cells[1] = 9999.0
  expect fallen(cells) == ("logarithmic 10 10000", 0, 0)
}

fn one_to(last: Size) -> List<F64> { List.filled_by(last, i => F64(i + 1)) }

test "it takes 20 values to have an outlier, not counting a background" {
  expect fallen(one_to(19) + [1000.0]) == ("straight 0 20", 0, 1)
  expect fallen(one_to(18) + [1000.0]) == ("logarithmic 1 1000", 0, 0)

  zeros = List.filled(50, 0.0)
  expect fallen(zeros + one_to(19) + [1000.0]) == ("straight 0 20", 0, 1)
  expect fallen(zeros + one_to(18) + [1000.0]) == ("straight 0 1000", 0, 0)
}

test "a small sample's highest value falls off only if it's further out than the bulk is wide" {
  expect fallen(one_to(19) + [36.0]) == ("straight 0 40", 0, 0)
  expect fallen(one_to(19) + [37.0]) == ("straight 0 20", 0, 1)
}

test "a small sample that fades keeps its highest and lowest values" {
  cells = List.filled_by(51, i => F64.from_decimal(1, -i))
  expect fallen(cells) == ("straight 0 1", 0, 0)
}

test "among 20 values or more, a wild one at either end falls off and changes nothing" (seed: u32) {
  var rng = random.new(seed)
  wildness = F64(10).pow(15.0 + 100.0 * rng.float())
  is_by_ratio = rng.chance(0.3)
  ends = [if is_by_ratio { 1.0 / wildness } else { -wildness }, wildness]
  wild = rng.sample(ends, rng.between(1, 2))

  // With under 256 values, even a large grid's sample has them all.
  size = rng.between(20, [21, 99, 255][rng.below(3)]) - wild.size
  start = F64(rng.between(-size, size)) + 0.5
  readings = if is_by_ratio { by_ratio(size) } else { List.filled_by(size, i => start + F64(i)) }

  // They're the whole grid, or are scattered among missing cells or over a background.
  filler = if is_by_ratio or rng.chance(0.5) { nan } else { 0.0 }
  tame = readings + List.filled([0, 2 * size + 10, 5000][rng.below(3)], filler)
  var cells = tame + wild
  rng.shuffle(edit cells)

  scale = choose_scale(cells)
  expect cells.filter(cell => cell < scale.low or cell > scale.high).sorted() == wild.sorted()
  expect chosen(cells) == chosen(tame)
}

test "a grid fades only if its bulk spans more than fifteen powers of ten" {
  expect chosen(helpers.bump(200.0)) == "logarithmic 0.001 100"
  expect fallen([1.0, 2.0, 3.0, 1e15]) == ("logarithmic 1 10000000000000000", 0, 0)
  expect fallen([1.0, 2.0, 3.0, 2e15]) == ("straight 0 2000000000000000", 0, 0)
  expect chosen([1, 2, 3, 1_000_000_000_000_001]) == "straight 0 1200000000000000"

  cells = [1e-30] + List.filled_by(199, i => F64(10).pow(F64(i) / 50.0))
  expect fallen(cells) == ("logarithmic 1 10000", 1, 0)
}

test "a grid doesn't fade unless it's crowded low" {
  cells = List.filled(10, 1e-30) + List.filled_by(189, i => F64(i + 1)) + [1e6]
  expect fallen(cells) == ("straight 0 200", 0, 1)
}

test "a negative value keeps a grid from fading, but -0, an infinity or a missing cell doesn't" {
  var cells = helpers.bump(18.0)
  cells[0] = -1.0
  expect chosen(cells) == "straight -20 100"

  cells = helpers.bump(2.0)
  cells[0] = each(-0.0, nan, infinity, -infinity)
  expect chosen(cells) == "straight 0 100"
  cells[0] = -5e-324
  expect choose_scale(cells).high < 1.0
}

test "rounding noise costs a fading grid its peak, until it's set to zero" {
  var cells = helpers.bump(2.0)
  cells[0] = -1e-15
  expect choose_scale(cells).high < 1.0
  expect fallen(cells.map(cell => max(cell, 0.0))) == ("straight 0 100", 0, 0)
}

test "a sampled spike sets the top of a fading grid's scale" {
  var cells = helpers.bump(18.0)
  cells[0] = 1e6
  expect fallen(cells) == ("straight 0 1000000", 0, 0)
  cells[0] = F64.max_value()
  expect choose_scale(cells).high == F64.max_value()
}

test "a background is in the bulk of a grid that fades, and so is all that it widens it over" {
  rest = List.filled_by(199, i => F64(10).pow(F64(i) / 50.0)) + [1e6]
  expect fallen(rest + List.filled(300, 0.0)) == ("straight 0 10000", 0, 1)
  expect fallen(rest + List.filled(300, 1e-30) + [0.0]) == ("straight 0 1000000", 0, 0)
  expect fallen(rest + List.filled(300, 0.0) + [1e-30]) == ("straight 0 1000000", 0, 0)
  expect fallen([1e-30, 2e-30, 5.0, 5.0, 5.0]) == ("straight 0 5", 0, 0)
}

test "a grid with one value, or none, gets a scale from zero" {
  expect chosen([7.0, 7.0, nan]) == "straight 0 7"
  expect chosen([-250]) == "straight -250 0"
  expect chosen([0.0, -0.0]) == "straight 0 1"
  expect chosen([nan, infinity, -infinity]) == "straight 0 1"
  expect chosen(List<F64>()) == "straight 0 1"
}

test "none of under 20 finite values falls off, and at most one at each end of under 100" (
  seed: u32,
) {
  var rng = random.new(seed)
  cells = helpers.any_cells(rng.below(100), edit rng)
  scale = choose_scale(cells)
  finite = cells.filter(cell => cell.is_finite())
  most = if finite.size < 20 { 0 } else { 1 }
  expect finite.count(cell => cell < scale.low) <= most
  expect finite.count(cell => cell > scale.high) <= most
}

test "at most a fiftieth of a fully sampled grid's finite values fall off, or two of 20 to 99" (
  seed: u32,
) {
  var rng = random.new(seed)
  cells = helpers.any_cells(rng.below(2000), edit rng).filter(cell => cell.is_finite())
  scale = choose_scale(cells)
  most = if 20 <= cells.size <= 99 { 2 } else { cells.size / 50 }
  expect cells.count(cell => cell < scale.low or cell > scale.high) <= most
}

fn expect_plain_choice<N: Number>(cells: [N]) {
  (fast, plain) = (choose_scale(cells), plain_choice.choose_scale(cells))
  expect (fast.kind, fast.numbers) == (plain.kind, plain.numbers)
}

test "the scale is the one that a sorted sample gives" (seed: u32) {
  var rng = random.new(seed)
  size = rng.below([10, 300, 6000][rng.below(3)])
  cells = match rng.below(3) {
    0 => helpers.any_cells(size, edit rng)
    1 => helpers.sparse_cells(size, edit rng)
    else => List.filled_by(size, _ => (rng.normal() * 1.5).exp() * 50.0)
  }

  expect_plain_choice(cells)
  expect_plain_choice(cells.map(cell => F32(cell)))
  expect_plain_choice(cells.map(cell => cell.to_int_clamped()))
}

test "a grid fades just when a sorted sample says so" (seed: u32) {
  var rng = random.new(seed)
  cells = helpers.faint_cells(rng.below([10, 600, 6000][rng.below(3)]), edit rng)
  expect_plain_choice(cells)
  expect_plain_choice(cells.map(cell => F32(cell)))
  expect_plain_choice(cells.map(cell => cell.to_int_clamped()))
}

test "half of the values have to be crowded for a logarithmic scale" {
  (crowded, others) = (each(1..5), each(1..5))
  cells = List.filled_by(crowded, i => 1 + i) + List.filled_by(others, i => 1000 + i)
  expect (choose_scale(cells).kind == :logarithmic) == (crowded >= others)
  expect_plain_choice(cells)
}

test "a grid of 80 by 80 gets the same scale when it's turned over" {
  // Three fifths of the cells are crowded low, and they're all in the upper rows.
  cells = List.filled_by(80 * 80, i => if i < 48 * 80 { 1 + i % 50 } else { 200 + i % 800 })
  expect chosen(cells) == "logarithmic 1 1000"
  expect chosen(cells.reversed()) == "logarithmic 1 1000"
}
