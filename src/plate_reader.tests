import random
import ./samples { has_only_cutouts, unit_plate, unit_text }

const sample = """
  cell 0.01 0.02
  thickness 2e-3
  start -5
  heater H chip of A
  material A alloy conductivity 200 density 2500 specific-heat 900
  cutout .
  edge left held 10
  edge top air 25 film 30
  map
  AH.
  AAA
  """

test "a plate is read, whatever the order of its statements" {
  material = Material { conductivity: 200.0, density: 2500.0, specific_heat: 900.0 }
  expect read_plate(Sheet.read(sample)) == Plate {
    grid: Grid { rows: 2, columns: 3 },
    cell_width: 0.01,
    cell_height: 0.02,
    thickness: 0.002,
    zones: [
      Zone { letter: 'A', name: "alloy", material, is_heater: false },
      Zone { letter: 'H', name: "chip", material, is_heater: true },
    ],
    cells: [:solid(0), :solid(1), :cutout('.'), :solid(0), :solid(0), :solid(0)],
    boundaries: [
      Boundary { name: "left edge", places: [:edge(:left)], condition: :held(10.0), line: 7 },
      Boundary { name: "right edge", places: [:edge(:right)], condition: :insulated },
      Boundary {
        name: "top edge",
        places: [:edge(:top)],
        condition: :air(25.0, Films.new(30.0)),
        line: 8,
      },
      Boundary { name: "bottom edge", places: [:edge(:bottom)], condition: :insulated },
    ],
    start: -5.0,
  }
}

// What's wrong with the sample once a part of it is replaced.
fn mistake_after(part: Str, replacement: Str) -> Text {
  _ = read_plate(Sheet.read(sample.replace(part, replacement))) catch e { return e.describe() }
  "none"
}

test "a number that makes no physical sense is refused" {
  expect mistake_after("2e-3", "0") == "line 2: 0 has to be positive, from 1e-12 to 1e12"
  expect mistake_after("200", "1e13") == "line 5: 1e13 has to be positive, from 1e-12 to 1e12"
  expect mistake_after("2e-3", "2mm") == "line 2: '2mm' isn't a number"
  expect mistake_after("-5", "nan") == "line 3: 'nan' isn't a number"
  expect mistake_after("-5", "-274") == "line 3: -274 isn't a temperature from -273.15 to 1e12"
}

test "each letter stands for one thing" {
  expect mistake_after("cutout .", "cutout A") == "line 6: 'A' stands for two things"
  expect mistake_after("cutout .", "cutout ..") == "line 6: '..' isn't a single ASCII character"
  expect mistake_after("of A", "of .") == "line 4: '.' isn't a material's letter"
  expect mistake_after("chip", "alloy") == "line 4: two letters are named 'alloy'"
}

test "the map is a rectangle of known letters" {
  expect mistake_after("AAA", "AA")
    == "line 11: the map's first row has 3 cells, but this one has 2"
  expect mistake_after("AAA", "AéA")
    == "line 11: 'é' in column 2 isn't a material, a heater or a cutout"
  expect mistake_after("AH.\nAAA", "..") == "line 10: the map has nothing but cutouts"
  expect mistake_after("AH.\nAAA", "") == "the design has to end with 'map' and rows of letters"
}

test "each side has one edge" {
  expect mistake_after("top", "left") == "line 8: the left edge is given twice"
  expect mistake_after("top", "north") == "line 8: 'north' isn't left, right, top or bottom"
  expect mistake_after(" film 30", "").starts_with("line 8: expected 'edge SIDE")
}

test "a plate is refused just for its first held or cooled edge with no solid cell" (seed: u32) {
  var rng = random.new(seed)
  (height, width) = (rng.between(1, 4), rng.between(1, 4))
  var rows = List.filled_by(height, _ => List.filled_by(width, _ => "AH......"[rng.below(8)]))
  rows[rng.below(height)][rng.below(width)] = 'B'
  map = rows.map(row => row.utf8_lossy())
  var sides = copy Side.all
  rng.shuffle(edit sides)
  edges = sides.map(side => (side, ["insulated", "held 20", "air 90 film 5"][rng.below(3)]))
  idle = edges.find_where(((side, kind)) => { kind != "insulated" and has_only_cutouts(side, map) })

  statements = edges.map(((side, kind)) => "edge {side.name} {kind}").join("; ")
  text = unit_text(statements, map.join(" "))
  _ = read_plate(Sheet.read(text)) catch mistake {
    at = idle else panic("refused for no reason: {mistake.message}")
    expect mistake.line == 8 + at
    expect mistake.message.contains("the {sides[at].name} side has only cutouts")
    return
  }

  expect idle is none
}

// The statements start on line 8.
fn mistake_in(statements: Str, rows: Str) -> Text {
  _ = read_plate(Sheet.read(unit_text(statements, rows))) catch e { return e.describe() }
  "none"
}

test "a face statement has a face, a condition, and perhaps the letters of solid cells" {
  for words in ["", "back", "back in A", "back held in A", "back held 5 in", "back held 5 in A H"] {
    expect mistake_in("face {words}", "AH").starts_with("line 8: expected 'face (front | back) ")
  }

  expect mistake_in("face top held 5", "AH") == "line 8: 'top' isn't front or back"
  expect mistake_in("face in A", "AH") == "line 8: 'in' isn't front or back"
  expect mistake_in("face back held -274", "AH").starts_with("line 8: -274 isn't a temperature")
  expect mistake_in("face back air 5 film 0 in A", "AH").starts_with("line 8: 0 has to be positive")
  expect mistake_in("face back held 1e-200", "AH") == "none"
  for letter in [".", "x", "é"] {
    expect mistake_in("face back insulated in A{letter}", "AH.")
      == "line 8: '{letter}' isn't a material's or a heater's letter"
  }
}

test "a face is given once without letters, and once for each letter" {
  expect mistake_in("face back insulated; face front held 5; face back insulated", "AH")
    == "line 10: the back face is given twice"
  expect mistake_in("face front insulated in AB; face front held 5 in HB", "AH")
    == "line 9: the front face in B is given twice"
  expect mistake_in("face front held 5 in HH; face back held 5 in H; face back held 9", "AH")
    == "none"
}

test "a held or cooled face needs one cell, and an insulated one needs none" {
  expect mistake_in("face back air 5 film 1 in B", "AH")
    == "line 8: the back face in B covers no cell, so this line would do nothing"
  expect mistake_in("face back held 5; face back insulated in A; face back held 9 in H", "AH.")
    == "line 8: the back face covers no cell, so this line would do nothing"
  expect mistake_in("face back held 5 in BH", "AH") == "none"
  expect mistake_in("face back insulated in B; face back insulated; face back held 5 in A", "A")
    == "none"
}

test "a rim statement has a cutout's letter and a condition, and is given once" {
  for words in ["", ".", "held 5", ". held 5 in A"] {
    expect mistake_in("rim {words}", "A.").starts_with("line 8: expected 'rim CUTOUT-LETTER ")
  }

  for letter in ["A", "H", "x"] {
    expect mistake_in("rim {letter} insulated", "AH.")
      == "line 8: '{letter}' isn't a cutout's letter"
  }

  expect mistake_in("rim . held 5; rim . insulated", "A.") == "line 9: the rim of . is given twice"
  expect mistake_in("rim . held 1e-200; rim o held 5; cutout o", "oA.") == "none"
}

test "a held or cooled rim needs one side of a solid cell, and an insulated one needs none" {
  rows = each("A.", "A.o", "A. .o", ".A o.")
  expect mistake_in("cutout o; rim . held 5; rim o air 5 film 1; face back held 5", rows)
    == "line 10: the rim of o covers no cell, so this line would do nothing"
  expect mistake_in("cutout o; rim o insulated", rows) == "none"
}

test "a cooled rim doesn't give an edge of cutouts anything to act on" {
  expect mistake_in("rim . held 5; edge right held 5", "A.")
    == "line 9: the right side has only cutouts, so this edge would do nothing"
}

test "of several mistakes, an edge's is first, and a face or rim that does nothing is last" {
  (statements, start, reported) = each(
    ("edge right held 5; edge north held 5", "20", "line 8: the right side has only cutouts"),
    ("edge north held 5; edge right held 5", "20", "line 8: 'north' isn't left"),
    ("edge right insulated; edge right held 5", "20", "line 9: the right edge is given twice"),
    ("edge north held -300", "20", "line 8: -300 isn't a temperature"),
    ("face top held 5; edge right held 5", "20", "line 9: the right side has only cutouts"),
    ("rim x held 5; face top held 5", "20", "line 8: 'x' isn't a cutout's letter"),
    ("edge right held 5", "hot", "line 8: the right side has only cutouts"),
    ("rim x held 5", "hot", "line 8: 'x' isn't a cutout's letter"),
    ("face back held 5 in B; rim x held 5", "20", "line 9: 'x' isn't a cutout's letter"),
    ("face back held 5 in B", "hot", "line 3: 'hot' isn't a number"),
    ("face back held 5 in B; face front held 5 in B", "20", "line 8: the back face in B covers no"),
  )
  text = unit_text(statements, "A.").replace("start 20", "start {start}")
  _ = read_plate(Sheet.read(text)) catch mistake {
    expect mistake.describe().starts_with(reported)
    return
  }

  panic("the plate wasn't refused")
}

test "a film can change on an edge, a face or a rim, and a face's letters come last" {
  (place, scope) = each(("edge left", ""), ("face back", ""), ("face back", "in H"), ("rim .", ""))
  plate = unit_plate("{place} air 25 film 10 then 60 at 1e-9 then 60 at 1e9 {scope}", "AH.")
  var films = Films.new(10.0)
  for time in [1, nanos.longest] { expect films.add(Change { time, film: 60.0 }) }
  expect plate.boundaries.count(boundary => boundary.condition == :air(25.0, films)) == 1
}

test "a change needs a film and a time in range, and the times have to rise from above 0" {
  (changes, message) = each(
    ("then 2 at 0", "the time of a 'then' has to be more than 0"),
    ("then 2 at 5 then 3 at 5.0", "the 'then' at 5.0 s has to be later than the one before it"),
    ("then 2 at 5 then 3 at 4", "the 'then' at 4 s has to be later than the one before it"),
    ("then 0 at 5", "0 has to be positive, from 1e-12 to 1e12"),
    ("then 2e12 at 5", "2e12 has to be positive, from 1e-12 to 1e12"),
    ("then off at 5", "'off' isn't a number"),
    ("then 2 at -1", "'-1' isn't from 0 to 1e9 seconds, in whole nanoseconds"),
    ("then 2 at 2e9", "'2e9' isn't from 0 to 1e9 seconds, in whole nanoseconds"),
    ("then 2 at 1e-10", "'1e-10' isn't from 0 to 1e9 seconds, in whole nanoseconds"),
  )
  place = each("edge left", "face back", "rim .")
  expect mistake_in("{place} air 5 film 1 {changes}", "A.") == "line 8: {message}"
}

test "a 'then' that's unfinished, or doesn't follow a film, is refused" {
  condition = each(
    "air 5 film 1 then",
    "air 5 film 1 then 2",
    "air 5 film 1 then 2 at",
    "air 5 film 1 then 2 at 3 then",
    "air 5 film 1 then 2 after 3",
    "air 5 film 1 in A then 2 at 3",
    "air 5 then 2 at 3",
    "held 5 then 2 at 3",
    "insulated then 2 at 3",
  )
  message = mistake_in("{each("edge left", "face back", "rim .")} {condition}", "A.")
  expect message.starts_with("line 8: expected '") and message.contains("[then H at SECONDS]...")
}

test "letters don't finish a 'then'" {
  condition = "air 5 film 1 then 2 at in A"
  expect mistake_in("face back {condition}", "A.").starts_with("line 8: expected 'face ")
  expect mistake_in("{each("edge left", "rim .")} {condition}", "A.")
    == "line 8: 'in' isn't from 0 to 1e9 seconds, in whole nanoseconds"
}
