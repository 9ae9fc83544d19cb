// How one node's evidence is blended with its parent's estimate.

part blending_lemmas

import ./evidence { Count, Value }

// How hard nodes are pulled toward their parents, as the number of observations that a parent's
// estimate is worth. At 0 there's no pull, and at infinity a node's own data counts for nothing.
pub type Strength = F64 where it >= 0.0

pub type Weight = F64 where 0.0 <= it <= 1.0

// The weight that a node's own data gets against its parent's estimate.
pub fn own_weight(count: Count, strength: Strength) -> Weight {
  claim is_weight_of(result, count, strength)

  // This is count / (count + strength), in a form whose rounding never favors a smaller count.
  if count == 0 { 0.0 } else { 1.0 / (1.0 + strength / F64(count)) }
}

// Returns the value that's `weight` of the way from `start` to `end`.
pub fn blend(start: Value, end: Value, weight: Weight) -> Value {
  claim start <= result <= end or end <= result <= start
  claim is_blend_of(result, start, end, weight)

  // Rounding could otherwise stop just short of the end, or go just past it.
  if weight == 1.0 { return end }
  proof if is_modest(start) and is_modest(end) { rounding_is_small(start, end, weight) }
  (start + weight * (end - start)).clamp(min(start, end), max(start, end))
}

// A part of a whole. It's a decimal so that the parts add up to exactly 1, which floats wouldn't.
pub type Fraction = Decimal(15)

const units_in_one = 1_000_000_000_000_000

// Returns `weight` of `whole`, to the nearest unit.
pub fn part_of(whole: Fraction, weight: Weight) -> Fraction {
  require whole >= 0
  claim 0 <= result <= whole
  claim is_part_of(result, whole, weight)

  units = (weight * F64(units_in_one)).round().to_int(0, units_in_one) else panic("it's a Weight")
  prove if weight == 1.0 { units == units_in_one }
  prove if weight == 0.0 { units == 0 }
  prove (F64(units) - weight * 1e15).abs() <= 0.75
  part = whole.units.mul_div(units, units_in_one, :half_even) else never
  prove (part * units_in_one - whole.units * units).abs() * 2 <= units_in_one
  Fraction.units(part)
}

// DETAILS.md's formula, to within rounding. These are written apart from the code, and are never
// compiled.

// The prover only follows rounding in numbers that are well under 1e60.
pub spec fn is_modest(number: F64) -> Bool { number.abs() <= 1e50 }

pub spec fn is_weight_of(weight: F64, count: Count, strength: Strength) -> Bool {
  if count == 0 or strength == F64.infinity() { return weight == 0.0 }
  if strength == 0.0 { return weight == 1.0 }
  not is_modest(strength) or (weight - F64(count) / (F64(count) + strength)).abs() <= 1e-15
}

pub spec fn is_blend_of(value: F64, start: F64, end: F64, weight: F64) -> Bool {
  if weight == 0.0 { return value == start }
  if weight == 1.0 { return value == end }
  scale = start.abs() + end.abs()
  not is_modest(start)
    or not is_modest(end)
    or (value - (weight * end + (1.0 - weight) * start)).abs() <= 1e-14 * scale + 1e-50
}

pub spec fn is_part_of(part: Fraction, whole: Fraction, weight: F64) -> Bool {
  if weight == 0.0 { return part == 0 }
  if weight == 1.0 { return part == whole }
  whole > 1 or (F64(part.units) - weight * F64(whole.units)).abs() <= 2.0
}
