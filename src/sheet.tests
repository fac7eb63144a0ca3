fn mistake_in(text: Str) -> Text {
  _ = Sheet.read(text).one(:start).only_word() catch mistake { return mistake.describe() }
  "none"
}

test "comments, blank lines, CR LF and a byte-order mark are skipped" {
  sheet = Sheet.read("\u{feff}# a bar\r\n\r\n  start\t20 # room\r\nmap\r\nstart # a row\r\n\r\n")
  expect sheet.one(:start) == Statement { line: 3, keyword: :start, words: ["20"] }
  expect sheet.map == [MapRow { line: 5, letters: "start" }]
}

expect mistake_in("") == "the design needs a line 'start TEMPERATURE'"
expect mistake_in("start 1\n\nstart 2") == "line 3: 'start' is already on line 1"
expect mistake_in("start 20 C") == "line 1: expected 'start TEMPERATURE'"
expect mistake_in("map AAA") == "line 1: 'map' goes on a line of its own"
expect mistake_in("strat 20").starts_with("line 1: 'strat' isn't one of cell, thickness, start, ")
expect mistake_in("start \u{1b}[2J") == "line 1: there's a control character in this line"
