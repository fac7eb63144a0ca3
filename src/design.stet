// A whole design file: the plate, how to run it, and what to report.
import ./grid { Cell }
import ./limits { Limit }
import ./nanos { Interval, Nanos }
import ./plate { Plate, Zone }
import ./plate_reader { celsius, read_plate, read_time }
import ./sheet { Sheet, Statement }
import ./timetable { Switch, Timetable, Watts }

pub type Method = explicit | implicit

pub data Probe { name: Text, cell: Cell }

pub data Design {
  plate: Plate,
  timetable: Timetable,
  method: Method,
  step: Interval,
  until: Interval,
  limits: List<Limit>,
  probes: List<Probe>,
  sample_every: Interval,
  heat_map_times: List<Nanos>,  // in order
}

pub fn Design.read(text: Str) -> Design {
  sheet = Sheet.read(text)
  plate = read_plate(sheet)
  until = read_interval(sheet.one(:until))
  Design {
    plate,
    timetable: read_timetable(sheet, plate),
    method: read_method(sheet.one(:method)),
    step: read_interval(sheet.one(:step)),
    until,
    limits: read_limits(sheet, plate),
    probes: read_probes(sheet, plate),
    sample_every: read_sampling(sheet, until),
    heat_map_times: read_heat_map_times(sheet, until),
  }
}

fn read_method(statement: Statement) -> Method {
  Method.from_name(statement.only_word()) else fail statement.wrong_form()
}

fn read_interval(statement: Statement) -> Interval { interval(statement, statement.only_word()) }

fn interval(statement: Statement, word: Str) -> Interval {
  Interval.of(read_time(statement, word))
    else fail statement.mistake("'{statement.keyword.name}' has to be more than 0")
}

fn read_timetable(sheet: Sheet, plate: Plate) -> Timetable {
  is_on_map = plate.heater_cells().map(cells => not cells.is_empty())
  var switches = List<Switch>(), taken = Set<(Int, Int)>()
  for statement in sheet.all(:power) {
    switch = read_switch(statement, plate.zones, is_on_map)
    if taken.has((switch.heater, switch.time)) {
      fail statement.mistake("this heater already has a power at {nanos.text(switch.time)} s")
    }

    taken.add((switch.heater, switch.time))
    switches.push(switch)
  }

  Timetable.of(switches)
}

fn read_switch(statement: Statement, zones: [Zone], is_on_map: [Bool]) -> Switch {
  [name, power, "at", time] = statement.words else fail statement.wrong_form()
  letter = statement.letter(name)
  heater = zones.find_where(zone => zone.letter == letter and zone.is_heater)
    else fail statement.mistake("'{letter}' isn't a heater's letter")
  if not is_on_map[heater] { fail statement.mistake("'{letter}' isn't on the map") }
  watts = read_watts(statement, power)
  Switch { time: read_time(statement, time), heater, watts }
}

fn read_watts(statement: Statement, word: Str) -> Watts {
  number = statement.number(word)

  // A number that's too small for a float is read as 0, so only its digits show that it isn't.
  has_vanished =
    number == 0.0 and word.lower_ascii().cut('e').0.bytes.any(byte => byte is '1'..='9')
  if Watts.of(number) is some(watts) and not has_vanished { return watts }
  fail statement.mistake("{word} isn't 0 or a power from 1e-12 to 1e12")
}

fn read_limits(sheet: Sheet, plate: Plate) -> List<Limit> {
  var found = List<Limit>()
  for statement in sheet.all(:limit) {
    cells = match statement.words {
      [_, _] => plate.solid_cells()
      [_, _, "in", letters] => cells_drawn_with(statement, letters, plate)
      else => fail statement.wrong_form()
    }

    name = statement.words[0]
    if found.any(limit => limit.name == name) {
      fail statement.mistake("two limits are named '{name}'")
    }

    found.push(Limit { name, temperature: celsius(statement, statement.words[1]), cells })
  }

  found
}

fn cells_drawn_with(statement: Statement, letters: Str, plate: Plate) -> List<Cell> {
  var cells = List<Cell>()
  for letter in letters.chars {
    drawn = plate.solid_cells().filter(cell => plate.zone_at(cell)?.letter == letter)
    if drawn.is_empty() {
      fail statement.mistake("no solid cell is drawn with '{letter}'")
    }

    cells.append(drawn)
  }

  cells.sort()
  cells.dedup()
  cells
}

fn read_probes(sheet: Sheet, plate: Plate) -> List<Probe> {
  var probes = List<Probe>()
  for statement in sheet.all(:probe) {
    [name, place] = statement.words else fail statement.wrong_form()
    cell = plate.grid.cell_named(place) else {
      last = plate.grid.name_of(plate.grid.cell_count() - 1)
      fail statement.mistake("'{place}' isn't a cell from r1c1 to {last}")
    }

    if not plate.is_solid(cell) { fail statement.mistake("{place} is a cutout") }
    if probes.any(probe => probe.name == name) {
      fail statement.mistake("two probes are named '{name}'")
    }

    probes.push(Probe { name, cell })
  }

  probes
}

fn read_sampling(sheet: Sheet, until: Interval) -> Interval {
  statement = sheet.at_most_one(:sample) else return until.ceil_div(10)
  ["every", seconds] = statement.words else fail statement.wrong_form()
  interval(statement, seconds)
}

fn read_heat_map_times(sheet: Sheet, until: Interval) -> List<Nanos> {
  var times = sheet.all(:heatmap).map(statement => {
    ["at", seconds] = statement.words else fail statement.wrong_form()
    time = read_time(statement, seconds)
    if time > until {
      fail statement.mistake("the run ends at {nanos.text(until)} s")
    }

    time
  })

  if times.is_empty() { return [until] }
  times.sort()
  times.dedup()
  times
}
