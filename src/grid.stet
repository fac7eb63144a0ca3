// The shape of the map: how its cells are numbered and named, and which of them touch.

// Cells are numbered in reading order, from 0 at the top left.
pub type Cell = Size

pub type Side = left | right | top | bottom

pub data Grid { rows: Size, columns: Size } where rows >= 1, columns >= 1

pub fn Grid.cell_count(self) -> Size { @rows * @columns }
pub fn Grid.cell_at(self, row: Size, column: Size) -> Cell { row * @columns + column }
pub fn Grid.row_of(self, cell: Cell) -> Size { cell / @columns }
pub fn Grid.column_of(self, cell: Cell) -> Size { cell % @columns }

pub fn Grid.is_on(self, side: Side, cell: Cell) -> Bool {
  match side {
    :left => @column_of(cell) == 0
    :right => @column_of(cell) == @columns - 1
    :top => @row_of(cell) == 0
    :bottom => @row_of(cell) == @rows - 1
  }
}

pub fn Grid.first_on(self, side: Side) -> Cell {
  claim every cell in 0..result { not @is_on(side, cell) }

  match side {
    :left | :top => 0
    :right => @columns - 1
    :bottom => @cell_at(@rows - 1, 0)
  }
}

pub spec fn Grid.are_neighbors(self, a: Cell, b: Cell) -> Bool {
  (a / @columns - b / @columns).abs() + (a % @columns - b % @columns).abs() == 1
}

// Looking right and down from every cell finds each pair of neighbors once.
pub fn Grid.right_of(self, cell: Cell) -> Cell? { @beyond(:right, cell) }
pub fn Grid.below(self, cell: Cell) -> Cell? { @beyond(:bottom, cell) }

// The cell that shares this side, unless it's on the map's edge.
pub fn Grid.beyond(self, side: Side, cell: Cell) -> Cell? {
  claim (result is none) == @is_on(side, cell)
  claim if result is some(other) {
    (down, across) = (other / @columns - cell / @columns, other % @columns - cell % @columns)
    match side {
      :left => down == 0 and across == -1
      :right => down == 0 and across == 1
      :top => down == -1 and across == 0
      :bottom => down == 1 and across == 0
    }
  }

  if @is_on(side, cell) { return none }
  match side {
    :left => cell - 1
    :right => cell + 1
    :top => cell - @columns
    :bottom => cell + @columns
  }
}

// The name that people see, such as r3c12 for row 3, column 12. Both count from 1.
pub fn Grid.name_of(self, cell: Cell) -> Text { "r{@row_of(cell) + 1}c{@column_of(cell) + 1}" }

pub fn Grid.cell_named(self, name: Str) -> Cell? {
  (row_digits, column_digits) = (try name.strip_prefix("r")).cut('c')
  row = try Size.of(try row_digits.to_u64())
  column = try Size.of(try (try column_digits).to_u64())
  if 1 <= row <= @rows and 1 <= column <= @columns { @cell_at(row - 1, column - 1) } else { none }
}

test "a cell is found by its name" {
  grid = Grid { rows: 3, columns: 12 }
  expect grid.name_of(35) == "r3c12"
  for cell in 0..36 { expect grid.cell_named(grid.name_of(cell)) == cell }
  expect grid.cell_named(each("", "r1", "r0c1", "r1c0", "r4c1", "r1c13", "r-1c1", "c1r1")) is none
}

test "neighbors don't wrap around the map" {
  grid = Grid { rows: 2, columns: 3 }
  expect grid.right_of(1) == 2 and grid.right_of(2) is none
  expect grid.below(2) == 5 and grid.below(3) is none
  expect Side.all.map(side => grid.first_on(side)) == [0, 2, 0, 3]
  expect Side.all.map(side => grid.beyond(side, 2)) == [1, none, none, 5]
  expect Side.all.map(side => grid.beyond(side, 3)) == [none, 4, 0, none]
}
