// Grows a region from one cell of a map with four columns, until nothing more touches it.
fn flood(is_hot: [Bool], from: Cell) -> Region {
  var region: Region = [from]
  for _ in is_hot {
    for cell in 0..is_hot.size {
      touches =
        region.any(other => (other / 4 - cell / 4).abs() + (other % 4 - cell % 4).abs() == 1)
      if is_hot[cell] and touches { region.push_unique(cell) }
    }
  }

  region.sorted()
}

test "every pattern of 3 by 4 cells has the regions that a flood finds" {
  for pattern in 0..1 << 12 {
    is_hot = List.filled_by(12, cell => ((pattern >> cell) & 1) == 1)
    var expected = List<Region>()
    for cell in 0..12 {
      if is_hot[cell] { expected.push_unique(flood(is_hot, cell)) }
    }

    expect find(Grid { rows: 3, columns: 4 }, is_hot) == expected
  }
}
