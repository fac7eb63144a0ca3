// Groups overheated cells into regions. Cells are joined by a shared side, and not by a corner.
import graph { UnionFind }
import ./grid { Cell, Grid }

pub type Region = List<Cell>

// Both the regions and their cells come in reading order.
pub fn find(grid: Grid, is_hot: [Bool]) -> List<Region> {
  require is_hot.size == grid.cell_count()

  // Each hot cell is listed exactly once in all, and no other cell is listed.
  claim every cell: Cell {
    times_listed(result, cell) == if cell < is_hot.size and is_hot[cell] { 1 } else { 0 }
  }

  // A region is whole: two hot cells that touch are never split up.
  claim every cell in 0..is_hot.size {
    every next in 0..is_hot.size {
      if are_joined(grid, is_hot, cell, next) {
        every region in result { region.has(cell) == region.has(next) }
      }
    }
  }

  // A region is in one piece: any cut that divides it goes between two hot cells that touch.
  claim every region in result { not region.is_empty() }
  claim every sides: List<Bool> {
    if keeps_joins(grid, is_hot, sides) {
      every region in result {
        every cell in region {
          every other in region { sides.get(cell) == sides.get(other) }
        }
      }
    }
  }

  group(is_hot, labels_of(grid, is_hot))
}

spec fn times_listed(regions: [Region], cell: Cell) -> Int {
  regions.sum(region => region.count_of(cell))
}

spec fn are_joined(grid: Grid, is_hot: [Bool], cell: Int, next: Int) -> Bool {
  is_beside = next == cell + 1 and cell % grid.columns != grid.columns - 1
  is_below = next == cell + grid.columns
  (is_beside or is_below) and is_hot.get(cell) == true and is_hot.get(next) == true
}

// `sides` cuts the map in two, and each pair of hot cells that touch is on the same side.
spec fn keeps_joins(grid: Grid, is_hot: [Bool], sides: [Bool]) -> Bool {
  every cell in 0..is_hot.size {
    every next in 0..is_hot.size {
      if are_joined(grid, is_hot, cell, next) { sides.get(cell) == sides.get(next) }
    }
  }
}

// Labels each cell with the first cell of its region.
fn labels_of(grid: Grid, is_hot: [Bool]) -> List<Cell> {
  require is_hot.size == grid.cell_count()

  claim result.size == is_hot.size
  claim every cell in 0..is_hot.size {
    every next in 0..is_hot.size {
      if are_joined(grid, is_hot, cell, next) { result[cell] == result[next] }
    }
  }

  claim every sides: List<Bool> {
    if keeps_joins(grid, is_hot, sides) {
      every cell, label in result { sides.get(cell) == sides.get(label) }
    }
  }

  var sets = UnionFind.new()
  for cell in 0..is_hot.size {
    invariant every done in 0..cell {
      every next in 0..is_hot.size {
        if are_joined(grid, is_hot, done, next) {
          sets.smallest_in_set(done) == sets.smallest_in_set(next)
        }
      }
    }

    invariant every sides: List<Bool> {
      if keeps_joins(grid, is_hot, sides) {
        every other in 0..is_hot.size { sides.get(other) == sides.get(sets.smallest_in_set(other)) }
      }
    }

    if not is_hot[cell] { continue }
    if grid.right_of(cell) is some(right) and is_hot[right] { _ = sets.union(cell, right) }
    if grid.below(cell) is some(below) and is_hot[below] { _ = sets.union(cell, below) }
  }

  sets.labels(is_hot.size)
}

fn group(is_hot: [Bool], labels: [Cell]) -> List<Region> {
  require labels.size == is_hot.size

  claim every cell: Cell {
    times_listed(result, cell) == if cell < is_hot.size and is_hot[cell] { 1 } else { 0 }
  }

  claim every cell in 0..is_hot.size {
    every next in 0..is_hot.size {
      if is_hot[cell] and is_hot[next] and labels[cell] == labels[next] {
        every region in result { region.has(cell) == region.has(next) }
      }
    }
  }

  claim every region in result { not region.is_empty() }
  claim every region in result {
    every cell in region {
      cell < labels.size and every other in region { labels.get(cell) == labels.get(other) }
    }
  }

  var by_label = List.filled(is_hot.size, List<Cell>())
  for cell in 0..is_hot.size {
    invariant every other: Cell {
      times_listed(by_label, other) == if other < cell and is_hot[other] { 1 } else { 0 }
    }

    invariant every label, region in by_label {
      every other in 0..is_hot.size {
        region.has(other) == (other < cell and is_hot[other] and labels[other] == label)
      }
    }

    invariant every label, region in by_label {
      every other in region { other < cell and labels[other] == label }
    }

    if is_hot[cell] { by_label[labels[cell]].push(cell) }
  }

  by_label.retain(region => not region.is_empty())
  by_label
}
