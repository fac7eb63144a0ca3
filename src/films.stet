// How one statement's film changes during a run, as when a fan starts or stops.
import ./nanos { Interval, Nanos }
import ./plate { Positive }

// A film is air's heat transfer coefficient, in W/(m^2 K). This one holds from `time` on.
pub data Change { time: Interval, film: Positive }

pub type Films { pub readonly first: Positive, pub readonly changes: List<Change> }
  claim every later in 0..@changes.size {
    every earlier in 0..later { @changes[earlier].time < @changes[later].time }
  }

pub fn Films.new(first: Positive) -> Films { Films { first, changes: [] } }

// Returns false if the change isn't later than all the others.
pub fn Films.add(edit self, change: Change) -> Bool {
  if @changes.last() is some(last) and change.time <= last.time { return false }
  @changes.push(change)
  true
}

pub fn Films.at(self, time: Nanos) -> Positive {
  // The first film holds until the first change, and each later one until the next.
  claim if @changes.all(change => time < change.time) { result == @first }
  claim every at, change in @changes {
    if change.time <= time and (at + 1 == @changes.size or time < @changes[at + 1].time) {
      result == change.film
    }
  }

  @changes[..@count_until(time)].last()?.film else @first
}

pub spec fn Films.changes_at(self, time: Int) -> Bool {
  any change in @changes { change.time == time }
}

pub fn Films.next_change(self, time: Nanos) -> Interval? {
  claim if result is some(next) { time < next and @changes_at(next) }
  claim every change in @changes {
    if time < change.time { result is some(next) and next <= change.time }
  }

  @changes.get(@count_until(time))?.time
}

fn Films.count_until(self, time: Nanos) -> Size {
  @changes.partition_point(change => change.time <= time)
}

test "each film holds from its own time until the next one's" {
  var films = Films.new(60.0)
  expect films.add(Change { time: 3, film: 10.0 }) and films.add(Change { time: 4, film: 25.0 })
  expect not films.add(Change { time: each(1, 3, 4), film: 99.0 })
  expect [0, 2, 3, 4, 9].map(time => films.at(time)) == [60.0, 60.0, 10.0, 25.0, 25.0]
  expect [0, 2, 3, 4].map(time => films.next_change(time)) == [3, 3, 4, none]
}
