// With room for the fewest, and then for the most.
pub fn each_room() -> Factorings { Factorings { kept: [], room: each(fewest_kept, most_kept) } }

test "a larger plate keeps fewer factorings, but never under four or 1 GB more than four take" (
  bytes_each: u32,
) {
  if bytes_each == 0 { return }
  room = Factorings.new(bytes_each).room
  expect room >= 4 and (room - 4) * bytes_each < 1_000_000_000
}
