// The plate's temperatures at one time.
import ./grid { Cell }
import ./nanos { Nanos }
import ./plate { Plate }

// `rises` are above `start`. A cutout has no temperature, so its rise is NaN, which would spoil any
// result that it leaked into.
pub data Frame { time: Nanos, start: F64, rises: List<F64> }

pub fn Frame.first(plate: Plate) -> Frame {
  rises = plate.cells.map(zone => if zone is none { F64.nan() } else { 0.0 })
  Frame { time: 0, start: plate.start, rises }
}

pub fn Frame.temperature(self, cell: Cell) -> F64 { @start + @rises[cell] }
