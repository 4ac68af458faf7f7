// Measures where a value falls on a scale, as a level of a ramp.
//
// Each step of the arithmetic keeps the order of its inputs, so a larger value never gets a lower
// level. None of it branches, so vector code can run the same steps.

part proofs/ruler

import ./ramp { Level }
import ./scale { Scale }

pub type Place = missing | below | above | inside(Level)

pub type Ruler {
  pub readonly low: F64,
  pub readonly high: F64,
  pub readonly top: Level,
  pub readonly spacing: Spacing,
} where is_measurable(spacing, high)
  claim @low < @high
  claim if @spacing is :logarithmic(_) { @low > 0.0 }
  claim if @spacing is :even(even) { even.origin == @low * even.zoom }

pub type Spacing = even(Even) | logarithmic(Logarithmic)

// `zoom` is a power of two that brings the scale's ends near 1. Without it, the span of a huge
// scale would overflow, and so would the `factor` of a tiny one.
pub type Even { zoom: F64, origin: F64, factor: F64 }

pub type Logarithmic { origin: Logarithm, factor: F32 }

// Whether no step of measuring overflows. The prover can't follow `ldexp`, so each new ruler is
// tested for this.
fn is_measurable(spacing: Spacing, high: F64) -> Bool {
  match spacing {
    :even(even) => {
      even.zoom > 0.0
        and even.zoom.is_finite()
        and (high * even.zoom - even.origin).is_finite()
        and even.factor >= 0.0
        and even.factor.is_finite()
    }
    :logarithmic(log) => log.factor >= 0.0 and log.factor.is_finite()
  }
}

// Makes a ruler that puts the scale's low end at level 0, and its high end at `top`.
pub fn Ruler.new(scale: Scale, top: Level) -> Ruler {
  claim result.top == top and identical((result.low, result.high), (scale.low, scale.high))

  spacing: Spacing = match scale.kind {
    :straight | :two_sided => {
      (_, exponent) = max(-scale.low, scale.high).frexp()
      zoom = F64(1).ldexp(-exponent.clamp(-1000, 1000))
      origin = scale.low * zoom
      :even(Even { zoom, origin, factor: F64(top) / (scale.high * zoom - origin) })
    }
    :logarithmic => {
      origin = logarithm(head_of(scale.low))
      span = logarithm(head_of(scale.high)) - origin
      :logarithmic(Logarithmic { origin, factor: F32(top) / F32(span) })
    }
  }

  Ruler { low: scale.low, high: scale.high, top, spacing }
}

pub fn Ruler.place(self, value: F64) -> Place {
  claim (result is :missing) == value.is_nan()
  claim (result is :below) == (value < @low)
  claim (result is :above) == (value > @high and not value < @low)
  claim if result is :inside(level) { level <= @top }

  if value.is_nan() { return :missing }
  if value < @low { return :below }
  if value > @high { return :above }
  :inside(match @spacing {
    :even(even) => even.measure(value).to_int_clamped(0, @top)
    :logarithmic(log) => log.measure(head_of(value)).to_int_clamped(0, @top)
  })
}

pub proof fn equal_values_share_a_place(ruler: Ruler, a: F64, b: F64) {
  require a == b

  claim ruler.place(a) == ruler.place(b)

  // The two zeros are the only equal floats that differ, and adding the half erases their sign.
  prove a == 0.0 or identical(a, b)

  if ruler.spacing is :even(even) { prove identical(even.measure(a), even.measure(b)) }
}

pub proof fn levels_rise_with_values(ruler: Ruler, a: F64, b: F64) {
  require ruler.low <= a <= b <= ruler.high

  claim ruler.place(a) is :inside(first) and ruler.place(b) is :inside(second) and first <= second

  // Each spacing has a lemma of its own, which keeps the search short.
  even_levels_rise(ruler, a, b)
  log_levels_rise(ruler, a, b)
}

pub proof fn even_measure_is_not_negative(ruler: Ruler, value: F64) {
  require ruler.low <= value <= ruler.high

  claim if ruler.spacing is :even(even) { even.measure(value) >= 0.0 }

  even_measures_rise(ruler, value, value)
}

// Returns the value's level plus a half, so that dropping the fraction gives the nearest one.
pub inline fn Even.measure(self, value: F64) -> F64 { (value * @zoom - @origin) * @factor + 0.5 }

// Like `Even.measure`, for the value that has this head.
pub inline fn Logarithmic.measure(self, head: Head) -> F32 {
  F32(logarithm(head) - @origin) * @factor + 0.5
}

// With this many bits, a logarithm's error is under a quarter of a level on the narrowest scale.
const fraction_bits = 18

// How much a head or a logarithm grows when its value doubles.
const octave: i32 = 1 << fraction_bits

// A positive float's exponent, followed by the first bits of its fraction.
pub type Head = i32 where 0 <= it <= max_head

pub const max_head = (4096 + 64) * octave - 1

// A logarithm to base 2, times `octave`, plus a constant that cancels out when two are subtracted.
type Logarithm = i32 where 0 <= it <= max_head + octave

pub inline fn head_of(value: F64) -> Head {
  // The smallest floats have no exponent of their own until they're multiplied by 2^64.
  is_tiny = value < F64.smallest_normal()
  normal = if is_tiny { value * 18_446_744_073_709_551_616.0 } else { value }
  i32(normal.bits() >> (52 - fraction_bits)) + if is_tiny { 0 } else { 64 * octave }
}

// Like `head_of`, and quicker, for a value that's at least the smallest normal float.
pub inline fn head_of_normal(value: F64) -> Head {
  claim if value >= F64.smallest_normal() { result == head_of(value) }

  i32(value.bits() >> (52 - fraction_bits)) + 64 * octave
}

// A head is already a logarithm at each power of two, and runs straight from one to the next. This
// adds the curve.
inline fn logarithm(head: Head) -> Logarithm { head + curve_at(head & (octave - 1)) }

// How far a head is past a power of two.
type Fraction = i32 where 0 <= it < octave

inline fn curve_at(fraction: Fraction) -> i32 {
  claim 0 <= result <= octave

  i32(polynomial_at(fraction).to_int_clamped(0, octave))
}

// A polynomial for log2(1 + x) - x that's within 1 / 64,000 of it, times `octave`.
inline fn polynomial_at(fraction: Fraction) -> F32 {
  x = F32(fraction) * (1.0 / F32(octave))
  curve =
    x * (1.0 - x) * (0.441_917_03 + x * (-0.267_179_35 + x * (0.148_426_53 - x * 0.045_148_98)))
  curve * F32(octave)
}
