import random
import /test/helpers { black, grays, red, white }

test "a zero or a negative cell rules out a logarithmic picture of each kind of number" (
  seed: u32,
) {
  var rng = random.new(seed)
  size = 100 + rng.below(9000)
  var cells = List.filled_by(size, _ => F64(10).pow(6.0 * rng.float()))
  expect colorize_f64(cells, size, 1, grays).legend.scale.kind == :logarithmic

  cells[rng.below(size)] = [0.0, -0.0, -1.0][rng.below(3)]
  maps = [
    colorize_f64(cells, size, 1, grays),
    colorize_f32(cells.map(cell => F32(cell)), size, 1, grays),
    colorize_int(cells.map(cell => cell.to_int_clamped()), size, 1, grays),
  ]

  expect maps.all(map => map.legend.scale.kind == :straight)
}

test "painting gives each kind of number the picture and the counts that colorize does" {
  cells = List.filled_by(100, i => i - 10)
  scale = Scale.covering(:straight, 0.0, 80.0)
  map = heatmap.colorize(cells, 10, 10, grays, scale)
  var rgba = List.filled(cells.size * 4, u8(0))
  counts = match each(0..3) {
    0 => paint_f64(cells.map(cell => F64(cell)), scale, grays, edit rgba)
    1 => paint_f32(cells.map(cell => F32(cell)), scale, grays, edit rgba)
    else => paint_int(cells, scale, grays, edit rgba)
  }

  expect rgba == map.picture.rgba and counts == Counts { below: 10, above: 9 }
}

test "each kind of number has a view that keeps its spike, and one at its own size" {
  cells = List.filled_by(100, i => if i == 57 { 90 } else { i % 7 })
  (doubles, singles) = (cells.map(cell => F64(cell)), cells.map(cell => F32(cell)))
  window = Window { left: 1, top: 1, width: 9, height: 9 }
  panels = [
    view_f64(doubles, 10, 10, grays, (2, 2), :highest, none, window),
    view_f32(singles, 10, 10, grays, (2, 2), :highest, none, window),
    view_int(cells, 10, 10, grays, (2, 2), :highest, none, window),
  ]

  expect panels.all(panel => panel.tooltip(1, 1)?.value == 90.0)

  pairs = [
    colorize_and_view_f64(doubles, 10, 10, grays, :mean),
    colorize_and_view_f32(singles, 10, 10, grays, :mean),
    colorize_and_view_int(cells, 10, 10, grays, :mean),
  ]

  expect pairs.all(((map, panel)) => map.picture == panel.picture and map.counts == panel.counts)
}

test "a legend with a named mark has it, and the shades of one without" {
  stops = [black, white]
  (plain, named) =
    plain_and_named_legends(Scale.covering(:straight, 0.0, 10.0), stops, none, none, red)
  expect named.color_of(11.0) == red and plain.color_of(11.0) != red
  expect named.color_of(7.0) == plain.color_of(7.0)
}
