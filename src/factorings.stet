// Keeps the implicit method's latest factorings. Factoring costs much more than solving, and each
// length of step needs its own for each set of films. A heater or a fan that's switched in a cycle
// needs the same few again and again.
import ./plate { Positive }
import ./solver { Factors }

// A stretch has at most two lengths of step, so these are enough for any cycle of eight switches or
// changes.
const most_kept = 16

// These are kept however large the plate, for a heater or a fan that goes on and off.
const fewest_kept = 4

// Any more have to fit in these bytes. At 400 x 400 cells each takes 56 MB, so that's room for the
// other twelve, while no plate takes a gigabyte more than it would with the fewest.
const spare_bytes = 750_000_000

pub data Factoring { seconds: F64, films: List<Positive?>, factors: Factors }

pub type Factorings {
  pub readonly kept: List<Factoring>,  // in the order that they were last used
  pub readonly room: Size,             // how many of them there can be
}

pub fn Factorings.new(bytes_each: Size) -> Factorings {
  require bytes_each > 0

  Factorings { kept: [], room: min(fewest_kept + spare_bytes / bytes_each, most_kept) }
}

// The factors for a step of this length with these films. If they aren't kept, `factor` makes them.
pub fn Factorings.get_or_make(
  edit self,
  seconds: F64,
  films: [Positive?],
  factor: fn() -> Factors,
) -> edit Factors {
  found = @kept.find_last_where(each => each.seconds == seconds and each.films == films)
  if found is some(position) {
    for at in position + 1..@kept.size { @kept.swap(at - 1, at) }
  } else {
    // The oldest goes first, so that its memory can be used again.
    if @kept.size == @room { _ = @kept.remove(0) }
    @kept.push(Factoring { seconds, films, factors: factor() })
  }

  @kept[@kept.size - 1].factors
}
