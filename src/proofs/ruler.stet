// Why a larger value never gets a lower level.

part of ruler

proof fn even_levels_rise(ruler: Ruler, a: F64, b: F64) {
  require ruler.low <= a <= b <= ruler.high

  claim if ruler.spacing is :even(even) {
    even.measure(a).to_int_clamped(0, ruler.top) <= even.measure(b).to_int_clamped(0, ruler.top)
  }

  even_measures_rise(ruler, a, b)
  if ruler.spacing is :even(even) { f64_levels_rise(even.measure(a), even.measure(b), ruler.top) }
}

proof fn f64_levels_rise(a: F64, b: F64, top: Level) {
  require a <= b

  claim a.to_int_clamped(0, top) <= b.to_int_clamped(0, top)
}

proof fn f32_levels_rise(a: F32, b: F32, top: Level) {
  require a <= b

  claim a.to_int_clamped(0, top) <= b.to_int_clamped(0, top)
}

proof fn even_measures_rise(ruler: Ruler, a: F64, b: F64) {
  require ruler.low <= a <= b <= ruler.high

  claim if ruler.spacing is :even(even) { 0.0 <= even.measure(a) <= even.measure(b) }

  if ruler.spacing is :even(even) {
    prove even.origin.is_finite()
    prove even.origin <= a * even.zoom <= b * even.zoom <= ruler.high * even.zoom
    prove 0.0
      <= a * even.zoom - even.origin
      <= b * even.zoom - even.origin
      <= ruler.high * even.zoom - even.origin
  }
}

proof fn log_levels_rise(ruler: Ruler, a: F64, b: F64) {
  require ruler.low <= a <= b <= ruler.high

  claim if ruler.spacing is :logarithmic(log) {
    log.measure(head_of(a)).to_int_clamped(0, ruler.top)
      <= log.measure(head_of(b)).to_int_clamped(0, ruler.top)
  }

  if ruler.spacing is :logarithmic(log) {
    heads_rise(a, b)
    logarithms_rise(head_of(a), head_of(b))
    steps_rise(logarithm(head_of(a)) - log.origin, logarithm(head_of(b)) - log.origin, log.factor)
    f32_levels_rise(log.measure(head_of(a)), log.measure(head_of(b)), ruler.top)
  }
}

proof fn steps_rise(a: i32, b: i32, factor: F32) {
  require a <= b, factor >= 0.0, factor.is_finite()

  claim F32(a) * factor + 0.5 <= F32(b) * factor + 0.5

  prove F32(a) <= F32(b)
  prove F32(a).is_finite() and F32(b).is_finite()
  prove F32(a) * factor <= F32(b) * factor
}

proof fn heads_rise(a: F64, b: F64) {
  require 0.0 < a <= b

  claim head_of(a) <= head_of(b)

  spec least = F64.smallest_normal()
  spec boost = 18_446_744_073_709_551_616.0
  if a < least <= b { products_rise(a, least, boost) }
}

proof fn products_rise(a: F64, b: F64, factor: F64) {
  require 0.0 < a <= b, factor >= 1.0, factor.is_finite()

  claim (a * factor).bits() <= (b * factor).bits()

  prove 0.0 < a * factor <= b * factor
}

proof fn logarithms_rise(a: Head, b: Head) {
  require a <= b
  decreases b - a

  claim logarithm(a) <= logarithm(b)

  if a < b {
    next_logarithm_is_no_lower(a)
    logarithms_rise(a + 1, b)
  }
}

proof fn next_logarithm_is_no_lower(head: Head) {
  require head < max_head

  claim logarithm(head) <= logarithm(head + 1)

  curve_is_gentle(head % octave)
}

// The curve never falls by more than a head rises, even at the start of the next octave.
proof fn curve_is_gentle(fraction: Fraction) {
  claim curve_at(fraction) <= curve_at((fraction + 1) % octave) + 1

  if fraction + 1 < octave {
    // The polynomial's slope is never below -0.3, and its rounding adds far less than the rest.
    prove polynomial_at(fraction) - polynomial_at(fraction + 1) <= 0.9
    truncating_loses_one(polynomial_at(fraction), polynomial_at(fraction + 1))
  }
}

proof fn truncating_loses_one(a: F32, b: F32) {
  require a.abs() <= 1e6, b.abs() <= 1e6, a - b <= 0.9

  claim a.to_int_clamped(0, octave) <= b.to_int_clamped(0, octave) + 1
}
