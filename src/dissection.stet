// The order in which the solver eliminates a plate's cells, by nested dissection. Eliminating one
// half of a block joins nothing to the other, so n cells take about n log n memory, whatever the
// map's shape.
import ./grid { Cell }
import ./plate { Plate }

pub fn order_of(plate: Plate) -> List<Cell> {
  claim every cell in result { plate.is_solid(cell) }

  var order = List<Cell>()
  whole = Block { top: 0, left: 0, bottom: plate.grid.rows, right: plate.grid.columns }
  dissect(plate, whole, edit order)
  order
}

// A rectangle of cells. It stops just before `bottom` and `right`.
type Block { top: Size, left: Size, bottom: Size, right: Size }

// Lists each half of a block, and then the line between them.
fn dissect(plate: Plate, block: Block, edit order: List<Cell>) {
  claim every cell in order { (old order).has(cell) or plate.is_solid(cell) }

  (height, width) = (block.bottom - block.top, block.right - block.left)
  if height == 0 or width == 0 { return }

  line = if height > width {
    middle = block.top + height / 2
    dissect(plate, Block { ..block, bottom: middle }, edit order)
    dissect(plate, Block { ..block, top: middle + 1 }, edit order)
    List.filled_by(width, at => plate.grid.cell_at(middle, block.left + at))
  } else {
    middle = block.left + width / 2
    dissect(plate, Block { ..block, right: middle }, edit order)
    dissect(plate, Block { ..block, left: middle + 1 }, edit order)
    List.filled_by(height, at => plate.grid.cell_at(block.top + at, middle))
  }

  for cell in line {
    if plate.is_solid(cell) { order.push(cell) }
  }
}
