fn mistake_in(text: Str) -> Text {
  _ = Sheet.read(text).one(:start).only_word() catch mistake { return mistake.describe() }
  "none"
}

test "comments, blank lines, CR LF and a byte-order mark are skipped" {
  sheet = Sheet.read("\u{feff}# a bar\r\n\r\n  start\t20 # room\r\nmap\r\nstart # a row\r\n\r\n")
  expect sheet.one(:start) == Statement { line: 3, keyword: :start, words: ["20"] }
  expect sheet.map == [MapRow { line: 5, letters: "start" }]
}

expect mistake_in("") == "the design needs a line 'start TEMPERATURE'"
expect mistake_in("start 1\n\nstart 2") == "line 3: 'start' is already on line 1"
expect mistake_in("start 20 C") == "line 1: expected 'start TEMPERATURE'"
expect mistake_in("map AAA") == "line 1: 'map' goes on a line of its own"
expect mistake_in("strat 20").starts_with("line 1: 'strat' isn't one of cell, thickness, start, ")
expect mistake_in("start \u{1b}[2J") == "line 1: there's a control character in this line"

// Every line of up to five of these characters.
fn short_lines() -> List<Text> {
  var lines: List<Text> = [""]
  for _ in 0..5 {
    lines = [""] + lines.flat_map(line => ["a", "#", " ", "\t"].map(end => line + end))
  }

  lines
}

fn comment_start(line: Str) -> Int? {
  padded = " {line}"
  ["# ", "#\t"]
    .flat_map(mark => [" {mark}", "\t{mark}"])
    .filter_map(mark => padded.find_bytes(mark))
    .min()
}

test "all that's drawn before a comment in the map is kept, unless it has a # and is refused" {
  ending = each("", "\n", "\r\n")
  for line in short_lines() {
    drawn = line[..comment_start(line) else line.size].trim_end()
    sheet = Sheet.read("map\n{line}{ending}") catch mistake {
      expect drawn.has('#') and mistake.line == 2
      continue
    }

    expect not drawn.has('#')
    expect sheet.map.map(row => row.letters) == if drawn.is_empty() { [] } else { ["{drawn}"] }
  }
}

test "up to and on the map's own line, any # starts a comment" {
  for line in short_lines() {
    sheet = Sheet.read("#{line}\nstart 20#{line}\nmap#{line}\naa")
    expect sheet.statements == [Statement { line: 2, keyword: :start, words: ["20"] }]
    expect sheet.map == [MapRow { line: 4, letters: "aa" }]
  }
}

table Ending | characters: Str {
  lf         | "\n"
  cr_lf      | "\r\n"
  cr         | "\r"
}

table Line  | content: Str {
  blank     | ""
  comment   | "# a note"
  statement | "start 20"
  noted     | "start 30 # a note"
  map       | "map"
  bare_hash | "#"
}

// The statements and rows with their line numbers, or else the mistake.
fn reading(text: Str) -> Text {
  sheet = Sheet.read(text) catch mistake { return mistake.describe() }
  "{sheet.statements} {sheet.map}"
}

test "a design reads the same, however each of its lines ends" (lines: List<(Line, Ending)>) {
  var mixed = "", plain = ""
  for (line, ending) in lines {
    // After a CR, a blank line's LF would only finish that ending.
    is_same_line = mixed.ends_with("\r") and line is :blank and ending is :lf
    mixed.add("{line.content}{ending.characters}")
    if not is_same_line { plain.add("{line.content}\n") }
  }

  expect reading(mixed) == reading(plain)
}

expect mistake_in("start 1\r\r\n\n\rstart 2\r") == "line 5: 'start' is already on line 1"
