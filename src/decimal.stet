// Treats a float as the decimal number that it was read from.

const most_places = 15  // A float keeps about this many digits.

// How many places it needs after the point. Zeros at the end aren't needed.
pub fn places(number: F64) -> Int {
  for count in 0..most_places {
    if is_whole(number * 10.0.powi(count)) { return count }
  }

  most_places
}

// Moves the point to the right, or to the left if `by` is negative. This gives the float that the
// moved digits would be read as, which multiplying by a power of ten may not.
pub fn shifted(number: F64, by: Int) -> F64 {
  if by == 0 { return number }
  own = places(number)
  scaled = number * 10.0.powi(own)
  digits = if is_whole(scaled) { scaled.round() } else { scaled }
  if by >= own { digits * 10.0.powi(by - own) } else { digits / 10.0.powi(own - by) }
}

// This allows for a float's own rounding.
fn is_whole(number: F64) -> Bool { (number - number.round()).abs() <= 1e-15 * number.abs() }
