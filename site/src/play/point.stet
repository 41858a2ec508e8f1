// Places in the field, measured in cells. y grows toward the headland, as rows do.
import ../rules/maze { Cell, Slot }

pub data Point { x: F64, y: F64 }

pub fn middle_of(cell: Cell) -> Point {
  Point { x: F64(cell.column) + 0.5, y: F64(cell.row) + 0.5 }
}

pub fn middle_of_slot(slot: Slot) -> Point {
  Point {
    x: F64(slot.place + 1) / 2.0,
    y: F64(slot.row) + if slot.is_far_side() { 1.0 } else { 0.5 },
  }
}

pub fn Point.shifted(self, x: F64, y: F64) -> Point { Point { x: @x + x, y: @y + y } }

pub fn Point.distance_to(self, other: Point) -> F64 { (other.x - @x).hypot(other.y - @y) }

// This stops exactly on the goal, and never passes it.
pub fn Point.toward(self, goal: Point, distance: F64) -> Point {
  gap = @distance_to(goal)
  if gap <= distance { return goal }
  @shifted((goal.x - @x) * distance / gap, (goal.y - @y) * distance / gap)
}
