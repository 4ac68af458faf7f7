import random
import /test/helpers { infinity, nan }

fn ends(kind: Kind, low: F64, high: F64) -> (F64, F64) {
  scale = Scale.covering(kind, low, high)
  (scale.low, scale.high)
}

test "a scale's ends move outward to round numbers" {
  expect ends(:straight, 12.3, 97.1) == (10.0, 100.0)
  expect ends(:logarithmic, 0.03, 7100.0) == (0.01, 10_000.0)
  expect ends(:two_sided, -2.2, 7.1) == (-8.0, 8.0)
  expect ends(:two_sided, -7.1, -2.2) == (-8.0, 8.0)
}

test "a two-sided scale has zero in its middle" (seed: u32) {
  var rng = random.new(seed)
  (low, high) = helpers.any_range(edit rng)
  scale = Scale.covering(:two_sided, low, high)
  expect scale.low <= low and high <= scale.high and scale.numbers.has(0.0)
  expect scale.numbers.reversed() == scale.numbers.map(number => -number)
}

test "any two of the floats at F64's limits are covered" {
  (huge, least) = (F64.max_value(), F64.smallest_normal())
  sizes = [0.0, 5e-324, 1e-323, 1e-322, least, 1.0, 1.0 + F64.epsilon(), huge.nextafter(0.0), huge]
  limits = sizes + sizes.map(size => -size)
  kind = each(Kind.all)
  for low in limits {
    for high in limits.filter(high => high > low and (low > 0.0 or kind != :logarithmic)) {
      (first, last) = ends(kind, low, high)
      expect first <= low and high <= last
    }
  }
}

test "a range that's empty, backward or not finite is refused" {
  (low, high) = each((1.0, 1.0), (2.0, 1.0), (1.0, infinity), (nan, 1.0))
  expect Scale.covering(each(Kind.all), low, high) fails BadRange { .. }
}

test "a logarithmic scale can't reach zero" {
  expect Scale.covering(:logarithmic, each(0.0, -0.0, -1.0), 10.0) fails BadRange { .. }
  problem = BadRange { kind: :logarithmic, low: 0.0, high: 10.0 }
  expect "{problem}" == "a scale needs two positive, finite ends in rising order, and got 0 and 10"
}
