// A sum of floats that keeps twice as many digits as one float does. math.ExactSum keeps them all,
// but takes 552 bytes, and every node has a sum.

// `lost` is what rounding left out of `rounded`.
pub type WideSum { pub readonly rounded: F64, lost: F64 }

pub WideSum is Equal

// The sum of `count` equal values.
pub fn WideSum.new(count: Int, value: F64) -> WideSum {
  rounded = F64(count) * value
  WideSum { rounded, lost: F64(count).mul_add(value, -rounded) }
}

pub fn WideSum.plus(self, other: WideSum) -> WideSum {
  most = exact_sum(@rounded, other.rounded)
  exact_sum(most.rounded, most.lost + @lost + other.lost)
}

// Knuth's TwoSum. By algebra `lost` would be zero, but in floats it's exactly the rounding error.
fn exact_sum(a: F64, b: F64) -> WideSum {
  rounded = a + b
  from_b = rounded - a
  WideSum { rounded, lost: (a - (rounded - from_b)) + (b - from_b) }
}
