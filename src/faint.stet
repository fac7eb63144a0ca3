// Heat fades without end, both with time and with distance. Left alone, the numbers for it would
// become subnormal floats, which can make a whole run twenty times slower.

// This is far below any heat that matters, and the product of two such numbers is still normal.
const faintest = 1e-150

pub fn to_zero(number: F64) -> F64 {
  if number.abs() < faintest { 0.0 } else { number }
}
