import random
import ./scale { Kind }
import /test/helpers { infinity, nan }

fn ruler_of(kind: Kind, low: F64, high: F64, top: Level = 1000) -> Ruler {
  Ruler.new(Scale.covering(kind, low, high), top)
}

fn Ruler.level(self, value: F64) -> Int {
  :inside(level) = @place(value) else panic("{value} isn't inside")
  level
}

test "a straight scale gives the nearest level" {
  ruler = ruler_of(:straight, 10.0, 20.0)
  expect [10.0, 10.004, 10.006, 12.5, 20.0].map(x => ruler.level(x)) == [0, 0, 1, 250, 1000]
}

test "a logarithmic scale gives equal ratios equal room" {
  ruler = ruler_of(:logarithmic, 0.01, 100.0)
  expect [0.01, 0.1, 1.0, 2.0, 100.0].map(x => ruler.level(x)) == [0, 250, 500, 575, 1000]
}

test "the very next float past an end is off it" {
  ruler = ruler_of(each(Kind.all), 0.1, 0.5)
  expect ruler.place(ruler.low.nextafter(-1.0)) == :below
  expect ruler.place(ruler.high.nextafter(1.0)) == :above
  expect ruler.place(-infinity) == :below and ruler.place(infinity) == :above
  expect ruler.place(nan) == :missing
}

test "zero and negative values are below a logarithmic scale" {
  expect ruler_of(:logarithmic, 5e-324, 1.0).place(each(0.0, -0.0, -0.5)) == :below
}

test "both zeros are in the exact middle of a two-sided scale" (seed: u32) {
  var rng = random.new(seed)
  (low, high) = helpers.any_range(edit rng)
  top = rng.below(16) * 256
  ruler = ruler_of(:two_sided, low, high, top)
  expect ruler.level(0.0) == top / 2 and ruler.level(-0.0) == top / 2
}

test "a logarithmic scale at the largest floats is wide enough to measure" {
  ruler = ruler_of(:logarithmic, 1e308, 1.000_000_1e308)
  expect [1e308, 1.5e308, ruler.high].map(x => ruler.level(x)) == [0, 691, 1000]
}

test "the logarithm never falls, and is close to the real one, for every fraction" {
  one = head_of(1.0)
  for fraction in 1..=octave {
    expect logarithm(one + fraction) >= logarithm(one + fraction - 1)
    exact = (1.0 + F64(fraction) / F64(octave)).log2()
    expect (F64(logarithm(one + fraction) - logarithm(one)) / F64(octave) - exact).abs() < 2e-5
  }
}

test "levels rise with values, and follow the textbook formula, on any scale" (seed: u32) {
  var rng = random.new(seed)
  for _ in 0..10 {
    scale = helpers.any_scale(edit rng)
    top = rng.below(16) * 256
    ruler = Ruler.new(scale, top)
    expect ruler.level(scale.low) == 0 and ruler.level(scale.high) == top

    values = List.filled_by(40, _ => helpers.any_inside(scale, edit rng)).sorted()
    expect values.map(value => ruler.level(value)).is_sorted()
    for value in values {
      // Rounding to a level accounts for a half. The rest is for the logarithm's error.
      slack = if scale.kind is :logarithmic { 0.75 } else { 0.500_001 }
      expect (F64(ruler.level(value)) - helpers.fraction(scale, value) * F64(top)).abs() <= slack
    }
  }
}
