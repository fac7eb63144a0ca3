// The layout of a design file: statements in any order, one to a line, and then the map.

pub table Keyword | form: Str {
  cell            | "cell WIDTH [HEIGHT]"
  thickness       | "thickness METERS"
  start           | "start TEMPERATURE"
  material        | "material LETTER NAME conductivity K density D specific-heat C"
  heater          | "heater LETTER NAME of MATERIAL-LETTER"
  cutout          | "cutout LETTER"
  edge            | "edge SIDE (insulated | held TEMPERATURE | air TEMPERATURE film H [then H at SECONDS]...)"
  face            | "face (front | back) (insulated | held TEMPERATURE | air TEMPERATURE film H [then H at SECONDS]...) [in LETTERS]"
  rim             | "rim CUTOUT-LETTER (insulated | held TEMPERATURE | air TEMPERATURE film H [then H at SECONDS]...)"
  power           | "power HEATER-LETTER WATTS at SECONDS"
  method          | "method (explicit | implicit)"
  step            | "step SECONDS"
  until           | "until SECONDS"
  probe           | "probe NAME CELL"
  sample          | "sample every SECONDS"
  heatmap         | "heatmap at SECONDS"
  limit           | "limit NAME TEMPERATURE [in LETTERS]"
}

// Something that the designer has to mend. It has no line if it's about the whole file.
pub data Mistake { line: Int?, message: Text }

pub fn Mistake.describe(self) -> Text {
  if @line is some(line) { "line {line}: {@message}" } else { @message }
}

// `words` are those after the keyword.
pub data Statement { line: Int, keyword: Keyword, words: List<Text> }
pub data MapRow { line: Int, letters: Text }
pub type Sheet { statements: List<Statement>, pub readonly map: List<MapRow> }

pub fn Sheet.read(text: Str) -> Sheet {
  with_line_feeds = text.replace("\r\n", "\n").replace("\r", "\n")
  var sheet = Sheet { statements: [], map: [] }, is_in_map = false
  for index, whole_line in with_line_feeds.trim_prefix("\u{feff}").lines() {
    line = index + 1
    if is_in_map and has_drawn_hash(whole_line) {
      message = "'#' is for comments and can't be a letter. "
        + "In the map, write a comment as '# note', with a space between it and a row."
      fail Mistake { line, message }
    }

    content = whole_line.cut('#').0.trim_end()
    if content.is_blank() { continue }

    if is_in_map {
      sheet.map.push(MapRow { line, letters: content })
    } else if content.trim() == "map" {
      is_in_map = true
    } else {
      sheet.statements.push(read_statement(line, content))
    }
  }

  sheet
}

// A '#' in the map may have been meant as a cell, so it starts a comment only if it stands apart.
fn has_drawn_hash(line: Str) -> Bool {
  (before, some(after)) = line.cut('#') else return false
  stands_apart = before.bytes.last() is none | some(' ' | '\t') and after.get(0) is some(' ' | '\t')
  not stands_apart
}

fn read_statement(line: Int, content: Str) -> Statement {
  var words: List<Text> = content.words().map(word => "{word}")
  if words.any(word => word.char_list().any(char => char.is_unsafe_to_print())) {
    fail Mistake { line, message: "there's a control character in this line" }
  }

  first = words.remove(0)
  if first == "map" {
    fail Mistake { line, message: "'map' goes on a line of its own" }
  }

  keyword = Keyword.from_name(first) else {
    known = Keyword.all.map(each => each.name).join(", ")
    fail Mistake { line, message: "'{first}' isn't one of {known}, map" }
  }

  Statement { line, keyword, words }
}

pub fn Sheet.all(self, keyword: Keyword) -> List<Statement> { @all_of([keyword]) }

pub fn Sheet.all_of(self, keywords: [Keyword]) -> List<Statement> {
  @statements.filter(statement => keywords.has(statement.keyword))
}

pub fn Sheet.at_most_one(self, keyword: Keyword) -> Statement? {
  match @all(keyword) {
    [] => none
    [only] => only
    [first, second, ..] => fail second.mistake("'{keyword.name}' is already on line {first.line}")
  }
}

pub fn Sheet.one(self, keyword: Keyword) -> Statement {
  @at_most_one(keyword)
    else fail Mistake { line: none, message: "the design needs a line '{keyword.form}'" }
}

pub fn Statement.mistake(self, message: Str) -> Mistake { Mistake { line: @line, message } }
pub fn Statement.wrong_form(self) -> Mistake { @mistake("expected '{@keyword.form}'") }

pub fn Statement.only_word(self) -> Str {
  [word] = @words else fail @wrong_form()
  word
}

pub fn Statement.number(self, word: Str) -> F64 {
  word.to_float() else fail @mistake("'{word}' isn't a number")
}

// Any character that takes one column in every terminal can be a letter of the map.
pub fn Statement.letter(self, word: Str) -> Char {
  if word.char_list() is [letter] and letter is '!'..='~' { return letter }
  fail @mistake("'{word}' isn't a single ASCII character")
}
