// Reads the statements that describe the part itself, and its map.
import ./films { Change, Films }
import ./grid { Grid, Side }
import ./idle { is_idle }
import ./nanos { Interval, Nanos }
import ./plate {
  Boundary, Celsius, Condition, Content, Face, Material, Place, Plate, Positive, Zone,
  have_own_places,
}
import ./sheet { MapRow, Mistake, Sheet, Statement }

pub fn read_plate(sheet: Sheet) -> Plate {
  // No statement is ignored: each one that's held or cooled has a solid cell to act on.
  claim if succeeds {
    every boundary in result.boundaries {
      boundary.condition is :insulated or result.covers_a_cell(boundary)
    }
  }

  (cell_width, cell_height) = read_cell_size(sheet.one(:cell))
  thickness = sheet.one(:thickness)
  start = sheet.one(:start)
  legend = read_legend(sheet)
  (grid, cells) = read_map(sheet.map, legend)
  bare = Plate {
    grid,
    cell_width,
    cell_height,
    thickness: positive(thickness, thickness.only_word()),
    zones: legend.zones,
    cells,
    boundaries: [],
    start: 0.0,  // It's read below, since a mistake in a boundary is reported first.
  }

  edges_first = sheet.all(:edge) + sheet.all_of([:face, :rim])
  boundaries = in_ledger_order(read_boundaries(edges_first, legend, bare))
  plate = Plate { ..bare, boundaries, start: celsius(start, start.only_word()) }
  refuse_idle(plate, plate.boundaries)
  plate
}

fn positive(statement: Statement, word: Str) -> Positive {
  Positive.of(statement.number(word))
    else fail statement.mistake("{word} has to be positive, from 1e-12 to 1e12")
}

pub fn celsius(statement: Statement, word: Str) -> Celsius {
  Celsius.of(statement.number(word))
    else fail statement.mistake("{word} isn't a temperature from -273.15 to 1e12")
}

pub fn read_time(statement: Statement, word: Str) -> Nanos {
  nanos.parse(word)
    else fail statement.mistake("'{word}' isn't from 0 to 1e9 seconds, in whole nanoseconds")
}

fn read_cell_size(statement: Statement) -> (Positive, Positive) {
  match statement.words {
    [size] => (positive(statement, size), positive(statement, size))
    [width, height] => (positive(statement, width), positive(statement, height))
    else => fail statement.wrong_form()
  }
}

// What each letter of the map stands for.
type Legend { zones: List<Zone> = [], letters: Map<Char, Content> = Map() }

fn Legend.add_letter(edit self, statement: Statement, letter: Char, content: Content) {
  if @letters.has(letter) { fail statement.mistake("'{letter}' stands for two things") }
  @letters[letter] = content
}

fn Legend.add_zone(edit self, statement: Statement, take zone: Zone) {
  @add_letter(statement, zone.letter, :solid(@zones.size))
  if @zones.any(other => other.name == zone.name) {
    fail statement.mistake("two letters are named '{zone.name}'")
  }

  @zones.push(zone)
}

fn read_legend(sheet: Sheet) -> Legend {
  var legend = Legend {}
  for statement in sheet.all(:material) { legend.add_zone(statement, read_material(statement)) }
  for statement in sheet.all(:heater) {
    heater = read_heater(statement, legend.zones)
    legend.add_zone(statement, heater)
  }

  for statement in sheet.all(:cutout) {
    letter = statement.letter(statement.only_word())
    legend.add_letter(statement, letter, :cutout(letter))
  }

  legend
}

fn read_material(statement: Statement) -> Zone {
  [letter, name, "conductivity", conductivity, "density", density, "specific-heat", specific_heat] =
    statement.words else fail statement.wrong_form()
  material = Material {
    conductivity: positive(statement, conductivity),
    density: positive(statement, density),
    specific_heat: positive(statement, specific_heat),
  }

  Zone { letter: statement.letter(letter), name, material, is_heater: false }
}

fn read_heater(statement: Statement, zones: [Zone]) -> Zone {
  [letter, name, "of", made_of] = statement.words else fail statement.wrong_form()
  base_letter = statement.letter(made_of)
  base = zones.first_where(zone => zone.letter == base_letter and not zone.is_heater)
    else fail statement.mistake("'{made_of}' isn't a material's letter")
  Zone { letter: statement.letter(letter), name, material: base.material, is_heater: true }
}

fn read_map(rows: [MapRow], legend: Legend) -> (Grid, List<Content>) {
  first = rows.first() else fail Mistake {
    line: none,
    message: "the design has to end with 'map' and rows of letters",
  }

  columns = first.letters.char_count()
  var cells = List<Content>()
  for row in rows {
    letters = row.letters.char_list()
    if letters.size != columns {
      message = "the map's first row has {columns.with_noun("cell", "cells")}, but this one has {letters.size}"
      fail Mistake { line: row.line, message }
    }

    for column, letter in letters {
      content = legend.letters.get(letter) else {
        message = "'{letter}' in column {column + 1} isn't a material, a heater or a cutout"
        fail Mistake { line: row.line, message }
      }

      cells.push(content)
    }
  }

  if cells.all(content => content is :cutout(_)) {
    fail Mistake { line: first.line, message: "the map has nothing but cutouts" }
  }

  (Grid { rows: rows.size, columns }, cells)
}

fn read_condition(statement: Statement, words: [Text]) -> Condition {
  match words {
    ["insulated"] => :insulated
    ["held", temperature] => :held(celsius(statement, temperature))
    ["air", temperature, "film", first, ..] =>
      :air(celsius(statement, temperature), read_films(statement, first, words[4..]))
    else => fail statement.wrong_form()
  }
}

fn read_films(statement: Statement, first: Str, rest: [Text]) -> Films {
  var films = Films.new(positive(statement, first))
  for words in rest.chunks(4) {
    ["then", film, "at", seconds] = words else fail statement.wrong_form()
    time = Interval.of(read_time(statement, seconds))
      else fail statement.mistake("the time of a 'then' has to be more than 0")
    if not films.add(Change { time, film: positive(statement, film) }) {
      fail statement.mistake("the 'then' at {seconds} s has to be later than the one before it")
    }
  }

  films
}

// `bare` is the plate without any boundaries.
fn read_boundaries(statements: [Statement], legend: Legend, bare: Plate) -> List<Boundary> {
  claim if succeeds { result.size == statements.size and have_own_places(result) }

  var boundaries = List<Boundary>()
  for statement in statements {
    boundary = match statement.keyword {
      :edge => read_edge(statement)
      :face => read_face(statement, legend)
      else => read_rim(statement, legend)
    }

    refuse_repeated(boundary, boundaries)
    boundaries.push(boundary)

    // An idle edge is reported before any later mistake. The rest wait for the whole plate, since a
    // later face can take an earlier one's cells.
    if statement.keyword is :edge { refuse_idle(bare, boundaries.last_items(1)) }
  }

  boundaries
}

fn refuse_repeated(boundary: Boundary, earlier: [Boundary]) {
  claim if succeeds {
    every other in earlier { boundary.places.all(place => not other.places.has(place)) }
  }

  for place in boundary.places {
    if earlier.any(other => other.places.has(place)) {
      fail Mistake { line: boundary.line, message: "the {place.describe()} is given twice" }
    }
  }
}

fn refuse_idle(plate: Plate, boundaries: [Boundary]) {
  claim fails == any boundary in boundaries { is_idle(plate, boundary) }

  at = idle.find(plate, boundaries) else return
  boundary = boundaries[at]
  message = match boundary.places {
    [:edge(side)] => "the {side.name} side has only cutouts, so this edge would do nothing"
    else => "the {boundary.name} covers no cell, so this line would do nothing"
  }

  fail Mistake { line: boundary.line, message }
}

// All four edges, which are insulated unless they're given, and then the faces and rims.
fn in_ledger_order(take given: List<Boundary>) -> List<Boundary> {
  claim result.size == 4 + (old given).count(boundary => boundary.places is not [:edge(_)])

  var ordered = Side.all.map(side => Boundary.of(:edge(side), :insulated, none))
  for boundary in take given {
    if boundary.places is [:edge(side)] {
      ordered[Int(side)] = boundary
    } else {
      ordered.push(boundary)
    }
  }

  ordered
}

fn read_edge(statement: Statement) -> Boundary {
  [name, ..] = statement.words else fail statement.wrong_form()
  condition = read_condition(statement, statement.words[1..])
  side =
    Side.from_name(name) else fail statement.mistake("'{name}' isn't left, right, top or bottom")
  Boundary.of(:edge(side), condition, statement.line)
}

fn read_face(statement: Statement, legend: Legend) -> Boundary {
  words = statement.words
  [name, _, ..] = words else fail statement.wrong_form()
  face = Face.from_name(name) else fail statement.mistake("'{name}' isn't front or back")
  whole = Place.face(face)
  ["in", letters] = words.last_items(2)
    else return Boundary.of(whole, read_condition(statement, words[1..]), statement.line)

  condition = read_condition(statement, words[1..words.size - 2])
  var places = List<Place>()
  for letter in letters.chars {
    if legend.letters.get(letter) is not some(:solid(_)) {
      fail statement.mistake("'{letter}' isn't a material's or a heater's letter")
    }

    places.push_unique(:face_in(face, letter))
  }

  Boundary { name: "{whole.describe()} in {letters}", places, condition, line: statement.line }
}

fn read_rim(statement: Statement, legend: Legend) -> Boundary {
  [name, ..] = statement.words else fail statement.wrong_form()
  condition = read_condition(statement, statement.words[1..])
  letter = statement.letter(name)
  if legend.letters.get(letter) is not some(:cutout(_)) {
    fail statement.mistake("'{letter}' isn't a cutout's letter")
  }

  Boundary.of(:rim(letter), condition, statement.line)
}
