// When the heaters switch.
import ./nanos { Nanos }
import ./plate { ZoneId }

// Even in a nanosecond, the weakest heater warms the heaviest plate by far more than the faintest
// rise that counts, so its energy isn't dropped from the ledger.
pub type Watts = F64 where it == 0.0 or 1e-12 <= it <= 1e12

// From `time` on, the heater's cells share these watts.
pub data Switch { time: Nanos, heater: ZoneId, watts: Watts }

pub type Timetable { pub readonly switches: List<Switch> }
  claim every later in 0..@switches.size {
    every earlier in 0..later { @switches[earlier].time <= @switches[later].time }
  }

pub fn Timetable.of(switches: [Switch]) -> Timetable {
  Timetable { switches: switches.sorted_by(switch => switch.time) }
}

// These are the watts of the heater's last switch before that time, or 0 if it has had none.
pub spec fn Timetable.is_power_before(self, time: Nanos, heater: ZoneId, watts: F64) -> Bool {
  (watts == 0.0 and every switch in @switches { switch.heater != heater or switch.time >= time })
    or any last in @switches {
      last.heater == heater
        and last.time < time
        and last.watts == watts
        and every switch in @switches {
          not (switch.heater == heater and last.time < switch.time < time)
        }
    }
}

pub fn Timetable.switches_at(self, time: Nanos) -> [Switch] {
  claim every switch in result { switch.time == time and @switches.has(switch) }
  claim every switch in @switches {
    if switch.time == time { result.has(switch) }
  }

  rest = @switches[@switches.partition_point(switch => switch.time < time)..]
  rest[..rest.partition_point(switch => switch.time == time)]
}

pub fn Timetable.next_switch(self, time: Nanos) -> Nanos? {
  claim if result is some(next) {
    time < next and any switch in @switches { switch.time == next }
  }

  claim every switch in @switches {
    if time < switch.time { result is some(next) and next <= switch.time }
  }

  @switches.get(@switches.partition_point(switch => switch.time <= time))?.time
}

test "switches are found by their times, whatever order they came in" {
  timetable = Timetable.of([25, 0, 99, 12, 25].map(time => Switch { time, heater: 0, watts: 1.0 }))
  expect [0, 10, 12, 25, 99].map(time => timetable.next_switch(time)) == [12, 12, 25, 99, none]
  expect [0, 10, 25].map(time => timetable.switches_at(time).size) == [1, 0, 2]
}
