// Why rounding doesn't spoil a blend.

part of blending

proof fn rounding_is_small(start: F64, end: F64, weight: F64) {
  require start.abs() <= 1e50, end.abs() <= 1e50, 0.0 <= weight <= 1.0

  spec moved = start + weight * (end - start)
  spec exact = weight * end + (1.0 - weight) * start
  spec tolerance = 1e-14 * (start.abs() + end.abs()) + 1e-50

  claim moved.abs() <= 4e50
  claim (moved.clamp(min(start, end), max(start, end)) - exact).abs() <= tolerance

  // Clamping can only bring it nearer, since the exact answer is between the ends too.
  spec slack = 1e-15 * (start.abs() + end.abs()) + 1e-51
  prove (moved - exact).abs() <= slack
  prove exact.abs() <= 4e50
  prove slack <= tolerance
  if start <= end {
    prove weight * (end - start) >= 0.0
    prove moved >= start
    prove weight * start <= weight * end
    prove (1.0 - weight) * start <= (1.0 - weight) * end
    prove (weight * end + (1.0 - weight) * end - end).abs() <= slack
    prove exact <= weight * end + (1.0 - weight) * end
    prove end - exact >= -slack
    prove if moved > end { end - exact <= moved - exact }
    prove moved - exact <= slack
    prove if moved > end { (end - exact).abs() <= slack }
    prove if moved > end { (end - exact).abs() <= tolerance }
  } else {
    prove weight * (end - start) <= 0.0
    prove moved <= start
    prove (1.0 - weight) * start >= (1.0 - weight) * end
    prove (weight * end + (1.0 - weight) * end - end).abs() <= slack
    prove exact >= weight * end + (1.0 - weight) * end
    prove end - exact <= slack
    prove if moved < end { end - exact >= moved - exact }
    prove moved - exact >= -slack
    prove end - exact <= slack
    prove if moved < end { (end - exact).abs() <= slack }
    prove if moved < end { (end - exact).abs() <= tolerance }
  }
}
