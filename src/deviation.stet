// How much single values vary, which an average's interval goes by. There are three of these:
// - A node's standard deviation is that of its own values, if it has at least two.
// - The least deviation is the whole tree's. A tree of rates has none, and nor has a tree in which
//   no two values differ.
// - A node's deviation is the one in its interval, which `deviation_of` makes from those two.

pub type Deviation = F64 where 0.0 < it <= F64.max_value()

// A node's deviation is its standard deviation or the least deviation, whichever is larger. A node
// with too few values for a standard deviation has its parent's deviation.
pub fn deviation_of(standard_deviation: F64?, least: Deviation?, parent: Deviation?) -> Deviation? {
  floor = try least
  own = standard_deviation else return parent
  if own > floor { own } else { floor }
}

// The same rule for claims, written apart from the code. It's never compiled.
pub spec fn is_deviation_of(
  deviation: Deviation?,
  standard_deviation: F64?,
  least: Deviation?,
  parent: Deviation?,
) -> Bool {
  floor = least else return deviation is none
  used = deviation else return false
  used >= floor
    and if standard_deviation is some(own) {
      if own > floor { used == own } else { used == floor }
    } else {
      identical(deviation, parent)
    }
}
