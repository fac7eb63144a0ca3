// The plate's time is counted in whole nanoseconds, so that ten steps of 0.1 s end exactly at 1 s.

pub const per_second = 1_000_000_000
pub const longest = 1_000_000_000 * per_second

pub type Nanos = Int where 0 <= it <= longest
pub type Interval = Int where 1 <= it <= longest

// A float has too few digits for the nanoseconds of a late time.
type Seconds = Decimal(9)

// Reads a number of seconds. It's none if that isn't a whole number of nanoseconds within range.
pub fn parse(seconds: Str) -> Nanos? { Nanos.of((try Seconds.read(seconds)).units) }

pub fn seconds(time: Nanos) -> F64 { F64(time) / 1e9 }

// The exact number of seconds, with no zeros to spare.
pub fn text(time: Nanos) -> Text {
  "{time / per_second}.{(time % per_second).zero_pad(9)}".without_trailing_zeros()
}

// Keeps the first few digits, and rounds down.
pub fn shortened(time: Nanos, digits: Size) -> Nanos {
  claim result <= time

  var unit = 1
  while time / unit >= Int(10).pow(digits) { unit *= 10 }
  time / unit * unit
}

expect parse("0.1") == 100_000_000 and parse("2.5e-6") == 2500 and parse("0") == 0
expect parse("1e9") == longest and parse("1e-9") == 1
expect parse(each("-1", "1.1e9", "1e300", "1.5e-9", "1s", "")) is none
expect text(0) == "0" and text(10_000_000_000) == "10" and text(2500) == "0.0000025"
expect shortened(123_999, 3) == 123_000 and shortened(99, 3) == 99
expect parse(each("+.5", "5E-1", "0.05e+1", "0.500000000000000000000")) == 500_000_000
expect parse("100000000.0000000001") is none

test "any time reads back exactly" (time: Nanos) { expect parse(text(time)) == time }
