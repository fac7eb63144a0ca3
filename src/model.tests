// Random plates, checked against a slow model that shares no code with the program, and against
// what physics forbids.
import random
import ./design { Design }
import ./explicit { StepBound }
import ./frame { Frame }
import ./grid { Cell, Grid, Side }
import ./ledger { Ledger }
import ./limit_report
import ./limits { Watch }
import ./regions
import ./report
import ./samples { has_only_cutouts }
import ./study { Sample, Study }

// Times are in tenths of a second, except that the plate can be looked at in any hundredth.
type Sketch {
  map: List<Text>,
  width: F64,
  height: F64,
  edges: List<Condition>,  // left, right, top, bottom
  covers: List<Cover>,
  powers: List<Power>,  // Each heater's are in order of time.
  step: Int,
  until: Int,
  limits: List<Ceiling>,
  probes: List<Cell>,
  sample_every: Int,
  heat_map_at: Int,  // There's another at the end.
}

type Power { letter: u8, time: Int, watts: F64 }

// A limit, for the cells that are drawn with these letters. With none, it's for the whole plate.
type Ceiling { temperature: F64, letters: Text }

type Condition = insulated | held(F64) | air(F64, F64, List<Then>)
type Then { film: F64, time: Int }

// A statement for the "front", the "back" or a "rim". A face's may have no letters.
type Cover { on: Text, letters: Text, condition: Condition }

const start = 20.0
const thickness = 0.5
const nanos_per_tenth = 100_000_000
const sides: List<Text> = ["left", "right", "top", "bottom"]
const directions = [(0, -1), (0, 1), (-1, 0), (1, 0)]

fn is_cutout(letter: u8) -> Bool { letter is '.' | 'o' }

fn conductivity(letter: u8) -> F64 {
  if letter is 'A' | 'H' { 0.7 } else { 4.3 }
}

fn heat_per_volume(letter: u8) -> F64 {
  if letter is 'A' | 'H' { 1.3 * 2.1 } else { 3.1 * 2.3 }
}

fn random_powers(edit rng: random.Rng, letter: u8) -> List<Power> {
  List.filled_by(rng.below(4), at => Power {
    letter,
    time: at * 10 + rng.below(10),
    watts: 50.0 * F64(rng.below(4)),
  })
}

fn random_condition(edit rng: random.Rng) -> Condition {
  match rng.below(3) {
    0 => :insulated
    1 => :held(100.0 * rng.float())
    else => :air(100.0 * rng.float(), 0.1 + rng.float(), [])
  }
}

// There are few of these films, so that one often comes back. Some are strong enough to matter to
// an explicit step.
fn Condition.with_fan(self, edit rng: random.Rng) -> Condition {
  :air(temperature, first, _) = self else return self
  var time = 0
  :air(temperature, first, List.filled_by(rng.below(5), _ => {
    time += 1 + rng.below(12)
    Then { film: [first, 0.05, 3.0, 40.0][rng.below(4)], time }
  }))
}

fn Sketch.with_fans(self, seed: u32) -> Sketch {
  var rng = random.new(seed)
  Sketch {
    ..self,
    edges: @edges.map(edge => edge.with_fan(edit rng)),
    covers: @covers.map(cover => Cover { ..cover, condition: cover.condition.with_fan(edit rng) }),
  }
}

// None of these is given twice, but some may cover no cell.
fn random_covers(edit rng: random.Rng) -> List<Cover> {
  var covers = List<Cover>()
  for on in ["front", "back"] {
    var solids = copy "ABHJ".bytes
    rng.shuffle(edit solids)
    for letters in solids.chunks(1 + rng.below(3)).map(some_of => some_of.utf8_lossy()) + [""] {
      covers.push(Cover {
        on,
        letters: letters.repeat(1 + rng.below(2)),
        condition: random_condition(edit rng),
      })
    }
  }

  for letters in [".", "o"] {
    covers.push(Cover { on: "rim", letters, condition: random_condition(edit rng) })
  }

  rng.shuffle(edit covers)
  covers.truncate(rng.below(covers.size + 1))
  covers
}

// The plate has no statement that would do nothing.
fn random_sketch(seed: u32) -> Sketch {
  draft = random_draft(seed)
  var covers = List<Cover>()
  for at, cover in draft.covers {
    if not draft.is_idle(at) { covers.push(cover) }
  }

  Sketch { ..draft, covers }
}

fn random_draft(seed: u32) -> Sketch {
  var rng = random.new(seed)
  (rows, columns) = (1 + rng.below(5), 2 + rng.below(4))
  var letters = List.filled_by(rows * columns, _ => "AABBHJ.o"[rng.below(8)])
  (letters[0], letters[1]) = ('H', 'J')
  rng.shuffle(edit letters)
  solids =
    List.filled_by(letters.size, cell => Cell(cell)).filter(cell => not is_cutout(letters[cell]))
  until = 1 + rng.below(40)
  Sketch {
    map: letters.chunks(columns).map(row => row.utf8_lossy()),
    width: 0.5 + rng.float(),
    height: 0.5 + rng.float(),
    edges: List.filled_by(4, _ => random_condition(edit rng)),
    covers: random_covers(edit rng),
    powers: random_powers(edit rng, 'H') + random_powers(edit rng, 'J'),
    step: 1 + rng.below(5),
    until,
    limits: List.filled_by(rng.below(4), _ => Ceiling {
      temperature: 15.0 + 40.0 * rng.float(),
      letters: List
        .filled_by(rng.below(4), _ => letters[solids[rng.below(solids.size)]])
        .utf8_lossy(),
    }) + [Ceiling { temperature: 35.0, letters: "" }],
    probes: List.filled_by(rng.below(4), _ => solids[rng.below(solids.size)]),
    sample_every: 1 + rng.below(70),
    heat_map_at: rng.below(10 * until),
  }
}

fn Condition.text(self) -> Text {
  match self {
    :insulated => "insulated"
    :held(temperature) => "held {temperature}"
    :air(temperature, film, thens) => "air {temperature} film {film}"
      + thens.map(then => " then {then.film} at {then.time}e-1").join("")
  }
}

fn Cover.text(self) -> Text {
  if @on == "rim" { return "rim {@letters} {@condition.text()}" }
  scope = if @letters.is_empty() { "" } else { " in {@letters}" }
  "face {@on} {@condition.text()}{scope}"
}

fn Sketch.text(self, method: Str) -> Text {
  var text = """
    cell {@width} {@height}
    thickness {thickness}
    start {start}
    material A alloy conductivity 0.7 density 1.3 specific-heat 2.1
    material B brass conductivity 4.3 density 3.1 specific-heat 2.3
    heater H one of A
    heater J two of B
    cutout .
    cutout o
    method {method}
    step {@step}e-1
    until {@until}e-1
    sample every {@sample_every}e-2
    heatmap at {@until}e-1
    heatmap at {@heat_map_at}e-2

    """
  for cover in @covers { text.add("{cover.text()}\n") }
  for side, edge in @edges {
    // Such a side can only be insulated, which is the default. The model finds no cell there.
    if has_only_cutouts(Side.all[side], @map) { continue }
    text.add("edge {sides[side]} {edge.text()}\n")
  }

  for power in @powers.reversed() {
    text.add("power {Char(power.letter)} {power.watts} at {power.time}e-1\n")
  }

  for at, ceiling in @limits {
    scope = if ceiling.letters.is_empty() { "" } else { "in {ceiling.letters}" }
    text.add("limit limit{at} {ceiling.temperature} {scope}\n")
  }

  for at, cell in @probes {
    text.add("probe probe{at} r{cell / @map[0].size + 1}c{cell % @map[0].size + 1}\n")
  }

  text + "map\n" + @map.join("\n")
}

// A cell's heat balance: capacity * dT/dt == supply + the sum of weights[other] * T[other].
// `heating` and `openings` are the parts of it that the ledger lists.
type Balance {
  letter: u8,
  capacity: F64,
  supply: F64 = 0.0,
  weights: List<F64>,
  heating: F64 = 0.0,
  openings: List<Opening> = [],
}

// `entry` is its place in the ledger, which has the four edges and then the covers.
type Opening { entry: Int, weight: F64, outside: F64 }

fn Sketch.watts(self, letter: u8, time: Int) -> F64 {
  @powers.last_where(power => power.letter == letter and power.time <= time)?.watts else 0.0
}

// What's drawn next to a cell, unless that's off the map.
fn Sketch.beside(self, cell: Int, down: Int, across: Int) -> u8? {
  row = try @map.get(cell / @map[0].size + down)
  row.get(cell % @map[0].size + across)
}

fn Sketch.cover_on(self, on: Str, letter: u8) -> Int? {
  @covers.find_where(cover => cover.on == on and cover.letters.bytes.has(letter))
    else @covers.find_where(cover => cover.on == on and cover.letters.is_empty())
}

fn Sketch.is_idle(self, at: Int) -> Bool {
  for cell, letter in @map.join("").bytes {
    if is_cutout(letter) { continue }
    if @cover_on("front", letter) == at or @cover_on("back", letter) == at { return false }
    for (down, across) in directions {
      if @beside(cell, down, across) is some(next) and @cover_on("rim", next) == at { return false }
    }
  }

  @covers[at].condition is not :insulated
}

// `length` is the cell's, at right angles to this surface.
fn Balance.open(
  edit self,
  cell: Int,
  entry: Int,
  condition: Condition,
  time: Int,
  length: F64,
  area: F64,
) {
  own = conductivity(@letter)
  (outside, weight) = match condition {
    :insulated => return
    :held(temperature) => (temperature, 2.0 * own * area / length)
    :air(temperature, first, thens) => {
      film = thens.last_where(then => then.time <= time)?.film else first
      (temperature, area / (0.5 * length / own + 1.0 / film))
    }
  }

  @openings.push(Opening { entry, weight, outside })
  @supply += weight * outside
  @weights[cell] -= weight
}

fn Sketch.balance(self, cell: Int, time: Int) -> Balance {
  letters = @map.join("")
  (letter, columns) = (letters[cell], @map[0].size)
  capacity = heat_per_volume(letter) * @width * @height * thickness
  var balance = Balance { letter, capacity, weights: List.filled(letters.size, 0.0) }
  if is_cutout(letter) { return balance }

  balance.heating = @watts(letter, time) / F64(letters.bytes.count(other => other == letter))
  balance.supply = balance.heating
  for side, (down, across) in directions {
    (length, area) = if down == 0 {
      (@width, @height * thickness)
    } else {
      (@height, @width * thickness)
    }

    next = @beside(cell, down, across) else {
      balance.open(cell, side, @edges[side], time, length, area)
      continue
    }

    if not is_cutout(next) {
      (own, other) = (conductivity(letter), conductivity(next))
      weight = 2.0 * own * other / (own + other) * area / length
      balance.weights[cell + down * columns + across] += weight
      balance.weights[cell] -= weight
    } else if @cover_on("rim", next) is some(at) {
      balance.open(cell, 4 + at, @covers[at].condition, time, length, area)
    }
  }

  for face in ["front", "back"] {
    at = @cover_on(face, letter) else continue
    balance.open(cell, 4 + at, @covers[at].condition, time, thickness, @width * @height)
  }

  balance
}

fn Sketch.balances(self, time: Int) -> List<Balance> {
  List.filled_by(@map.size * @map[0].size, cell => @balance(cell, time))
}

fn forward(balances: [Balance], now: [F64], seconds: F64) -> List<F64> {
  List.filled_by(now.size, cell => {
    var watts = balances[cell].supply
    for other, weight in balances[cell].weights { watts += weight * now[other] }
    now[cell] + watts * seconds / balances[cell].capacity
  })
}

// Gauss-Jordan elimination on the whole matrix.
fn backward(balances: [Balance], now: [F64], seconds: F64) -> List<F64> {
  var rows = balances.map(balance => balance.weights.map(weight => -weight * seconds))
  for cell, balance in balances {
    rows[cell][cell] += balance.capacity
    rows[cell].push(balance.capacity * now[cell] + balance.supply * seconds)
  }

  for pivot in 0..now.size {
    for row in 0..now.size {
      if row == pivot { continue }
      factor = rows[row][pivot] / rows[pivot][pivot]
      for column in 0..=now.size { rows[row][column] -= factor * rows[pivot][column] }
    }
  }

  List.filled_by(now.size, cell => rows[cell][now.size] / rows[cell][cell])
}

type Snapshot { time: Int, temperatures: List<F64> }

// Whether a heater switches or a film changes.
fn Sketch.has_event(self, time: Int) -> Bool {
  var conditions = @covers.map(cover => cover.condition)
  for side, edge in @edges {
    if not has_only_cutouts(Side.all[side], @map) { conditions.push(edge) }
  }

  @powers.any(power => power.time == time)
    or conditions.any(
      condition => condition is :air(_, _, thens) and thens.any(then => then.time == time)
    )
}

// The longest explicit step for each cell, in seconds, looking at every tenth of the run.
fn Sketch.allowed_steps(self) -> List<F64> {
  var allowed = List.filled(@map.size * @map[0].size, F64.infinity())
  for time in 0..@until {
    for cell, balance in @balances(time) {
      allowed[cell] = min(allowed[cell], balance.capacity / balance.weights[cell].abs())
    }
  }

  allowed
}

// The plate at time 0, and at the end of each step.
fn Sketch.run(self, method: Str) -> List<Snapshot> {
  var now = List.filled(@map.size * @map[0].size, start), time = 0
  var history: List<Snapshot> = [Snapshot { time, temperatures: now }]
  while time < @until {
    var end = time + 1
    while end < min(time + @step, @until) and not @has_event(end) { end += 1 }
    seconds = F64(end - time) / 10.0
    balances = @balances(time)
    now = if method == "explicit" {
      forward(balances, now, seconds)
    } else {
      backward(balances, now, seconds)
    }

    time = end
    history.push(Snapshot { time, temperatures: now })
  }

  history
}

fn temperature_at(history: [Snapshot], cell: Int, hundredths: Int) -> F64 {
  before = history.last_where(snapshot => 10 * snapshot.time <= hundredths) else panic("too early")
  after = history.first_where(snapshot => 10 * snapshot.time > hundredths)
    else return before.temperatures[cell]
  (since, left) = (F64(hundredths - 10 * before.time), F64(10 * after.time - hundredths))
  (before.temperatures[cell] * left + after.temperatures[cell] * since) / (since + left)
}

fn Sketch.ledger(self, history: [Snapshot], is_explicit: Bool) -> Ledger {
  zeros = List.filled(4, 0.0)
  var ledger = Ledger {
    from_heaters: zeros,
    from_outside: List.filled(4 + @covers.size, 0.0),
    in_zones: zeros,
    to_outside: List.filled(4 + @covers.size, 0.0),
  }

  for at in 1..history.size {
    (before, after) = (history[at - 1], history[at])
    seconds = F64(after.time - before.time) / 10.0
    for cell, balance in @balances(before.time) {
      zone = "ABHJ".find(balance.letter) else continue
      (was, now) = (before.temperatures[cell], after.temperatures[cell])
      ledger.from_heaters[zone] += balance.heating * seconds
      ledger.in_zones[zone] += balance.capacity * (now - was)
      for opening in balance.openings {
        joules = opening.weight * (opening.outside - if is_explicit { was } else { now }) * seconds
        ledger.from_outside[opening.entry] += max(joules, 0.0)
        ledger.to_outside[opening.entry] += max(-joules, 0.0)
      }
    }
  }

  ledger
}

fn Sketch.cells_under(self, ceiling: Ceiling) -> List<Cell> {
  letters = @map.join("")
  List.filled_by(letters.size, cell => Cell(cell)).filter(cell => {
    not is_cutout(letters[cell])
      and (ceiling.letters.is_empty() or ceiling.letters.bytes.has(letters[cell]))
  })
}

// When a cell first passed a temperature, in seconds.
fn passing_time(history: [Snapshot], cell: Int, temperature: F64) -> F64? {
  at = try history.find_where(snapshot => snapshot.temperatures[cell] > temperature)
  if at == 0 { return 0.0 }
  (under, over) = (history[at - 1], history[at])
  (short, excess) = (temperature - under.temperatures[cell], over.temperatures[cell] - temperature)
  (F64(under.time) * excess + F64(over.time) * short) / (excess + short) / 10.0
}

// Adds one cell at a time, and merges it with the groups that it touches.
fn Sketch.groups(self, cells: [Cell]) -> List<List<Cell>> {
  columns = @map[0].size
  var groups = List<List<Cell>>()
  for cell in cells {
    touched = groups.filter(group => group.any(other => {
      (other / columns - cell / columns).abs() + (other % columns - cell % columns).abs() == 1
    }))

    groups.retain(group => not touched.has(group))
    groups.push((touched.flat_map(group => group) + [cell]).sorted())
  }

  groups.sorted()
}

test "a run agrees with the model, or is refused for a cell that would overshoot" (
  seed: u32,
  is_explicit: Bool,
) {
  drawn = random_sketch(seed)
  sketch = Sketch { ..drawn, covers: if each(true, false) { drawn.covers } else { [] } }
  check_run(sketch, is_explicit)
}

test "a run whose films change agrees with the model too" (seed: u32, fan_seed: u32) {
  check_run(random_sketch(seed).with_fans(fan_seed), each(true, false))
}

fn check_run(sketch: Sketch, is_explicit: Bool) {
  method = if is_explicit { "explicit" } else { "implicit" }
  allowed = sketch.allowed_steps()
  overshoots = allowed.map(seconds => F64(sketch.step) / 10.0 > seconds)
  design = Design.read(sketch.text(method))
  study = Study.run(design) catch too_long {
    expect is_explicit and overshoots[too_long.bound.cell]
    check_bound(allowed, too_long.bound)
    return
  }

  expect not (is_explicit and overshoots.has(true))
  history = sketch.run(method)
  expect study.steps == history.size - 1
  sketch.check_heat_maps(history, study.frames)
  sketch.check_probes(history, study.samples)
  expect study.watches.size == sketch.limits.size
  for at, ceiling in sketch.limits {
    sketch.check_crossing(history, ceiling, study.watches[at])
    sketch.check_peak(history, ceiling, study.watches[at])
    sketch.check_regions(history, ceiling, study.watches[at])
    sketch.check_lists(history, ceiling, limit_report.of(design.plate, study.watches[at]))
  }

  ledger = study.ledger
  check_ledger(ledger, sketch.ledger(history, is_explicit))
  expect ledger.imbalance().abs() <= 1e-12 * (ledger.added() + ledger.lost() + 1.0)
}

// The warning that a run owes its reader, found from the steps that the model took.
fn Sketch.warning(self, history: [Snapshot]) -> Text? {
  var from = 0, to = 0
  for at in 1..history.size {
    (before, after) = (history[at - 1].time, history[at].time)
    is_whole = (before == 0 or @has_event(before)) and (after == @until or @has_event(after))
    if is_whole and after - before > to - from { (from, to) = (before, after) }
  }

  if to == 0 { return none }
  "Warning: {F64(from) / 10.0} s to {F64(to) / 10.0} s was a single step, so a peak may be missed. "
    + "Try a step well under {F64(to - from) / 10.0} s."
}

// Steps of up to 1.5 s are long enough for the first stretch, the last or the whole run.
test "an implicit run warns just when it takes a whole stretch in one step" (seed: u32) {
  drawn = random_sketch(seed)
  steady = Sketch { ..drawn, step: drawn.step * each(1, 3) }
  sketch = if each(false, true) { steady.with_fans(seed) } else { steady }
  design = Design.read(sketch.text("implicit"))
  printed = report.of(design, Study.run(design))
  expected = sketch.warning(sketch.run("implicit"))
  expect printed.lines()[1] == (expected else "")
  expect printed.count("Warning") == if expected is none { 0 } else { 1 }
}

test "an explicit run never warns" (seed: u32) {
  design = Design.read(random_sketch(seed).with_fans(seed).text("explicit"))
  study = Study.run(design) catch _ { return }
  expect not report.of(design, study).contains("Warning")
}

test "if halving an implicit step changes no step, so that the answer looks settled, it warns" (
  seed: u32,
) {
  drawn = random_sketch(seed).with_fans(seed)
  design = Design.read(Sketch { ..drawn, step: drawn.step * each(1, 8) }.text("implicit"))
  study = Study.run(design)
  if Study.run(Design { ..design, step: design.step / 2 }).steps == study.steps {
    expect report.of(design, study).contains("Warning")
  }
}

test "a design is refused just when a held or cooled face or rim covers no cell" (seed: u32) {
  draft = random_draft(seed)
  idle = List.filled_by(draft.covers.size, at => at).filter(at => draft.is_idle(at))
  text = draft.text("implicit")
  _ = Design.read(text) catch mistake {
    line = mistake.line else panic("no line is named")
    expect mistake.message.contains("nothing")
    expect idle.any(at => draft.covers[at].text() == text.lines()[line - 1])
    return
  }

  expect idle.is_empty()
}

fn check_bound(allowed: [F64], bound: StepBound) {
  expect allowed.all(seconds => allowed[bound.cell] <= seconds + 1e-9)
  expect -0.001 < allowed[bound.cell] * 1e9 - F64(bound.longest) < 1.0
}

fn Sketch.check_heat_maps(self, history: [Snapshot], frames: [Frame]) {
  expect frames.size == 2
  for at, hundredths in [@heat_map_at, 10 * @until] {
    expect frames[at].time * 10 == hundredths * nanos_per_tenth
    for cell, letter in @map.join("").bytes {
      (found, expected) = (frames[at].temperature(cell), temperature_at(history, cell, hundredths))
      expect if is_cutout(letter) { found.is_nan() } else { found.is_near(expected, 1e-10) }
    }
  }
}

fn Sketch.check_probes(self, history: [Snapshot], samples: [Sample]) {
  times = List.filled_by(10 * @until + 1, time => time).filter(time => {
    not @probes.is_empty() and (time % @sample_every == 0 or time == 10 * @until)
  })

  expect samples.size == times.size
  for at, sample in samples {
    expect sample.time * 10 == times[at] * nanos_per_tenth
    expect sample.temperatures.size == @probes.size
    for probe, cell in @probes {
      expect sample.temperatures[probe].is_near(temperature_at(history, cell, times[at]), 1e-10)
    }
  }
}

fn check_ledger(found: Ledger, expected: Ledger) {
  for at in 0..4 {
    expect found.from_heaters[at].is_near(expected.from_heaters[at], 1e-9)
    expect found.in_zones[at].is_near(expected.in_zones[at], 1e-9)
  }

  expect found.from_outside.size == found.to_outside.size == expected.to_outside.size
  for at in 0..expected.to_outside.size {
    expect found.from_outside[at].is_near(expected.from_outside[at], 1e-9)
    expect found.to_outside[at].is_near(expected.to_outside[at], 1e-9)
  }
}

// Rounding may decide between mirror-image cells, so any cell that's as early as the first will do.
fn Sketch.check_crossing(self, history: [Snapshot], ceiling: Ceiling, watch: Watch) {
  (cells, threshold) = (@cells_under(ceiling), ceiling.temperature + 1e-6)
  first = cells.filter_map(cell => passing_time(history, cell, threshold)).min() else {
    expect watch.crossing is none
    return
  }

  crossing = watch.crossing else panic("a crossing was missed")
  expect (F64(crossing.moment) / 1e12).is_near(first, 1e-9) and cells.has(crossing.cell)
  expect passing_time(history, crossing.cell, threshold) is some(own) and own.is_near(first, 1e-9)
  if first == 0.0 { expect crossing.cell == cells[0] }
}

fn Sketch.check_peak(self, history: [Snapshot], ceiling: Ceiling, watch: Watch) {
  (cells, peak) = (@cells_under(ceiling), watch.peak)
  expect cells.has(peak.cell)
  expect history.any(snapshot => {
    snapshot.time * nanos_per_tenth == peak.time
      and snapshot.temperatures[peak.cell].is_near(peak.temperature, 1e-10)
  })

  for snapshot in history {
    expect cells.all(cell => snapshot.temperatures[cell] <= peak.temperature + 1e-10)
  }
}

fn Sketch.check_regions(self, history: [Snapshot], ceiling: Ceiling, watch: Watch) {
  (cells, threshold) = (@cells_under(ceiling), ceiling.temperature + 1e-6)
  over = history.map(snapshot => cells.filter(cell => snapshot.temperatures[cell] > threshold))
  first = over.find_where(hot => not hot.is_empty()) else {
    expect watch.widest is none
    return
  }

  widest = over.find_where(hot => over.all(other => other.size <= hot.size))
    else panic("one of them is the largest")
  for (at, found) in [(first, watch.crossing?.overheating), (widest, watch.widest)] {
    overheating = found else panic("the regions are missing")
    expect overheating.time == history[at].time * nanos_per_tenth
    listed = regions.find(Grid { rows: @map.size, columns: @map[0].size }, overheating.is_over)
    expect listed == @groups(over[at])
  }
}

// The regions of each list in a limit's report, as a designer would read them.
fn printed_lists(grid: Grid, report: Str) -> List<List<List<Cell>>> {
  report.split_text("  Overheated ").list()[1..].map(list => {
    list.split_text("    region ")
      .list()[1..]
      .map(region => { region.words().filter_map(word => grid.cell_named(word)) })
  })
}

fn Sketch.check_lists(self, history: [Snapshot], ceiling: Ceiling, report: Str) {
  ever_over = @cells_under(ceiling).filter(cell => {
    passing_time(history, cell, ceiling.temperature + 1e-6) is not none
  })

  lists = printed_lists(Grid { rows: @map.size, columns: @map[0].size }, report)
  cells = lists.map(list => list.flat_map(region => region))

  // Each cell that was ever over is in some list. No list has any other cell, or one twice.
  expect Set.of(cells.flat_map(listed => listed)) == Set.of(ever_over)
  expect cells.all(listed => Set.of(listed).size == listed.size)

  if report.contains("  Overheated at any time:\n") {
    expect lists.last() == @groups(ever_over)
    expect ever_over.any(cell => cells.count(listed => listed.has(cell)) == 1)
  }
}

test "without heaters, no cell gets hotter or colder than everything around the plate" (
  seed: u32,
  is_explicit: Bool,
) {
  steady = Sketch {
    ..random_sketch(seed),
    powers: [],
    edges: [:held(90.0), :air(5.0, 9.0, []), :held(5.0), :insulated],
    covers: each(
      [],
      [
        Cover { on: "front", letters: "H", condition: :held(90.0) },
        Cover { on: "back", letters: "", condition: :air(5.0, 9.0, []) },
      ],
    ),
  }

  sketch = if each(false, true) { steady.with_fans(seed) } else { steady }
  design = Design.read(sketch.text(if is_explicit { "explicit" } else { "implicit" }))
  study = Study.run(design) catch too_long {
    Study.run(Design { ..design, step: too_long.bound.longest })
  }

  for cell in design.plate.solid_cells() {
    for frame in study.frames {
      expect 5.0 - 1e-12 <= frame.temperature(cell) <= 90.0 + 1e-12
    }
  }
}

test "an insulated plate stores exactly what its timetable gives" (seed: u32) {
  draft = random_draft(seed)
  covers = draft.covers.map(cover => Cover { ..cover, condition: :insulated })
  sketch = Sketch { ..draft, edges: [], covers }
  var joules = 0.0
  for tenth in 0..sketch.until {
    joules += (sketch.watts('H', tenth) + sketch.watts('J', tenth)) / 10.0
  }

  ledger = Study.run(Design.read(sketch.text("implicit"))).ledger
  expect ledger.added().is_near(joules, 1e-10) and ledger.stored().is_near(joules, 1e-10)
}
