// A moment inside a step. Steps are whole nanoseconds, so this is counted in picoseconds.
import ./nanos { Nanos }

pub type Picos = i128

const per_second: Picos = 1_000_000_000_000

// A step is divided into this many parts, which is about as fine as a float can tell.
const parts = 1_000_000_000_000_000

pub fn of(time: Nanos) -> Picos { i128(time) * 1000 }

// `part` is from 0 at the step's start to 1 at its end.
pub fn part_way(start: Nanos, length: Nanos, part: F64) -> Picos {
  claim of(start) <= result <= of(start) + of(length)

  of(start) + of(length) * (part * F64(parts)).to_int_clamped(0, parts) / parts
}

// Rounds to the third digit of the step's length, or to a second if that's finer. A step that a
// switch has cut needn't start or end on such a digit, so rounding stops at the step's ends.
pub fn rounded_in_step(moment: Picos, start: Nanos, end: Nanos) -> Picos {
  require of(start) <= moment <= of(end)

  claim of(start) <= result <= of(end)
  claim 200 * max(result - moment, moment - result) <= of(end) - of(start)

  length = end - start
  var unit: Picos = 10
  while unit <= length and unit < per_second { unit *= 10 }
  min(max((moment + unit / 2) / unit * unit, of(start)), of(end))
}

// The exact number of seconds, with no zeros to spare.
pub fn text(moment: Picos) -> Text {
  "{moment / per_second}.{Int(moment % per_second).zero_pad(12)}".without_trailing_zeros()
}

expect part_way(7, 2, 0.25) == 7500 and part_way(0, nanos.longest, 1.0) == of(nanos.longest)
expect text(0) == "0" and text(of(nanos.longest)) == "1000000000" and text(250) == "0.00000000025"

test rounded_in_step {
  0, 0, 0                             => 0
  7_126, 7, 8                         => 7_130
  12_345, 0, 99                       => 12_300
  12_345, 0, 100                      => 12_000
  1_600_000_000_000, 0, nanos.longest => 2_000_000_000_000
}
