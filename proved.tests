import random
import ./src/samples

const grays = samples.palette_of("black white")

test "a zero or a negative cell rules out a logarithmic picture of each kind of number" (
  seed: u32,
) {
  var rng = random.new(seed)
  size = 100 + rng.below(9000)
  var cells = List.filled_by(size, _ => F64(10).pow(6.0 * rng.float()))
  expect colorize_f64(cells, size, 1, grays).legend.scale.kind == :logarithmic

  cells[rng.below(size)] = [0.0, -0.0, -1.0][rng.below(3)]
  maps = [
    colorize_f64(cells, size, 1, grays),
    colorize_f32(cells.map(cell => F32(cell)), size, 1, grays),
    colorize_int(cells.map(cell => cell.to_int_clamped()), size, 1, grays),
  ]

  expect maps.all(map => map.legend.scale.kind == :straight)
}
