// Why rounding doesn't spoil a blend.

part of blending

pub proof fn less_data_never_has_more_weight(fewer: Count, more: Count, strength: Strength) {
  require fewer <= more

  claim own_weight(fewer, strength) <= own_weight(more, strength)

  if fewer > 0 {
    prove 1.0 <= F64(fewer) <= F64(more)
    prove 0.0 <= strength / F64(more) <= strength / F64(fewer)
    prove 1.0 <= 1.0 + strength / F64(more) <= 1.0 + strength / F64(fewer)
    prove 1.0 / (1.0 + strength / F64(fewer)) <= 1.0 / (1.0 + strength / F64(more))
  }
}

// A blend that has less weight, toward an end that's no further away, doesn't go as far.
pub proof fn less_never_goes_further(
  start: Value,
  near: Value,
  far: Value,
  less: Weight,
  more: Weight,
) {
  require less <= more, start.abs() <= 1e50, near.abs() <= 1e50, far.abs() <= 1e50

  claim blend(start, near, less) returns _ and blend(start, far, more) returns _
  claim if start <= near <= far { blend(start, near, less) <= blend(start, far, more) }
  claim if start >= near >= far { blend(start, near, less) >= blend(start, far, more) }

  rounding_is_small(start, near, less)
  rounding_is_small(start, far, more)
  if start <= near <= far {
    prove 0.0 <= near - start <= far - start <= 3e50
    prove less * (near - start) <= more * (near - start) <= more * (far - start)
    prove start + less * (near - start) <= start + more * (far - start)
  } else if start >= near >= far {
    prove 0.0 >= near - start >= far - start >= -3e50
    prove less * (near - start) >= more * (near - start) >= more * (far - start)
    prove start + less * (near - start) >= start + more * (far - start)
  }
}

proof fn rounding_is_small(start: F64, end: F64, weight: F64) {
  require start.abs() <= 1e50, end.abs() <= 1e50, 0.0 <= weight <= 1.0

  spec moved = start + weight * (end - start)
  spec exact = weight * end + (1.0 - weight) * start
  spec tolerance = 1e-14 * (start.abs() + end.abs()) + 1e-50

  claim moved.abs() <= 4e50
  claim (moved.clamp(min(start, end), max(start, end)) - exact).abs() <= tolerance

  // Clamping can only bring it nearer, since the exact answer is between the ends too.
  spec slack = 1e-15 * (start.abs() + end.abs()) + 1e-51
  prove (moved - exact).abs() <= slack
  prove exact.abs() <= 4e50
  prove slack <= tolerance
  if start <= end {
    prove weight * (end - start) >= 0.0
    prove moved >= start
    prove weight * start <= weight * end
    prove (1.0 - weight) * start <= (1.0 - weight) * end
    prove (weight * end + (1.0 - weight) * end - end).abs() <= slack
    prove exact <= weight * end + (1.0 - weight) * end
    prove end - exact >= -slack
    prove if moved > end { end - exact <= moved - exact }
    prove moved - exact <= slack
    prove if moved > end { (end - exact).abs() <= slack }
    prove if moved > end { (end - exact).abs() <= tolerance }
  } else {
    prove weight * (end - start) <= 0.0
    prove moved <= start
    prove (1.0 - weight) * start >= (1.0 - weight) * end
    prove (weight * end + (1.0 - weight) * end - end).abs() <= slack
    prove exact >= weight * end + (1.0 - weight) * end
    prove end - exact <= slack
    prove if moved < end { end - exact >= moved - exact }
    prove moved - exact >= -slack
    prove end - exact <= slack
    prove if moved < end { (end - exact).abs() <= slack }
    prove if moved < end { (end - exact).abs() <= tolerance }
  }
}
