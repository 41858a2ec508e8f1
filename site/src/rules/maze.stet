// The maze is the list of what the tractor has sown so far, in the order that it drove.

// In code a `row` is an index, from 0. The page counts from 1, and so do comments and tests'
// titles, so "row 3" is `row: 2`. The row after the last one is the headland, which is never
// planted.
pub data Cell { row: Int, column: Int }

// A slot is where a wall can stand. Along a row, place 2c is the far side of column c, and place
// 2c + 1 is between columns c and c + 1. So the tractor passes a slot every half cell.
pub data Slot { row: Int, place: Int }

// A gap was the planter's own idea, and an opening is a wall that the player had it leave out.
pub type Sowing = corn | gap | opening

// The limit is far more than a screen can show, and keeps every sum here from overflowing.
pub type Span = Int where 1 <= it <= 1000

pub type Maze {
  pub readonly columns: Span,
  pub readonly rows: Span,
  pub readonly sown: List<Sowing>,
}
  claim @sown.size <= @rows * (2 * @columns - 1)
  claim every method { @grew_from(old self) }

pub fn Maze.new(columns: Span, rows: Span) -> Maze { Maze { columns, rows, sown: [] } }

// This is the only way to change a maze.
pub fn Maze.sow(edit self, sowing: Sowing) {
  require not @is_finished()
  claim @sown == old @sown + [sowing]

  @sown.push(sowing)
}

// Whether all that was planted in the earlier maze is still just as it was.
pub spec fn Maze.grew_from(self, earlier: Maze) -> Bool {
  @columns == earlier.columns
    and @rows == earlier.rows
    and every slot: Slot { earlier.at(slot) is none or @at(slot) == earlier.at(slot) }
}

pub fn Maze.slots_per_row(self) -> Int { 2 * @columns - 1 }

pub fn Maze.is_finished(self) -> Bool { @sown.size == @rows * @slots_per_row() }

// This is also the index of the row that's being sown.
pub fn Maze.finished_rows(self) -> Int { @sown.size / @slots_per_row() }

pub fn runs_rightward(row: Int) -> Bool { row % 2 == 0 }

// How many slots the tractor passes before it comes to this one.
pub fn Maze.turn_of(self, slot: Slot) -> Int {
  along = if runs_rightward(slot.row) { slot.place } else { @slots_per_row() - 1 - slot.place }
  slot.row * @slots_per_row() + along
}

pub fn Maze.slot_of(self, turn: Size) -> Slot {
  claim @turn_of(result) == turn and 0 <= result.place < @slots_per_row()

  row = turn / @slots_per_row()
  along = turn % @slots_per_row()
  Slot { row, place: if runs_rightward(row) { along } else { @slots_per_row() - 1 - along } }
}

// The tractor sweeps back and forth. It starts at the left, passes each slot of a row in turn, and
// begins the next row at the end where it finished this one.
pub proof fn sweeps_back_and_forth(maze: Maze, slot: Slot) {
  require 0 <= slot.row < maze.rows and 0 <= slot.place < maze.slots_per_row()

  spec ahead = slot.place + if slot.row % 2 == 0 { 1 } else { -1 }
  spec next = if 0 <= ahead < maze.slots_per_row() {
    Slot { row: slot.row, place: ahead }
  } else {
    Slot { row: slot.row + 1, place: slot.place }
  }

  claim maze.turn_of(Slot { row: 0, place: 0 }) == 0
  claim maze.turn_of(next) == maze.turn_of(slot) + 1
  claim maze.at(slot) == maze.sown.get(maze.turn_of(slot))
}

// This is none until the tractor has passed the slot.
pub fn Maze.at(self, slot: Slot) -> Sowing? {
  if not (0 <= slot.row < @rows and 0 <= slot.place < @slots_per_row()) { return none }
  @sown.get(@turn_of(slot))
}

pub fn Maze.has(self, cell: Cell) -> Bool { 0 <= cell.row <= @rows and 0 <= cell.column < @columns }

// A cell is planted once every side of it is settled. The others make up the unplanted edge.
pub fn Maze.is_planted(self, cell: Cell) -> Bool {
  claim if @has(cell) and cell.row < @rows {
    result == every next in cell.neighbors() {
      if @has(next) and slot_between(cell, next) is some(side) { @at(side) is not none }
    }
  }

  claim if @has(cell) and cell.row < @finished_rows() { result }
  claim if cell.row > @finished_rows() or cell.row == @rows { not result }

  if not @has(cell) { return false }
  (row, place) = (cell.row, 2 * cell.column)
  @at(Slot { row, place }) is not none
    and (cell.column == 0 or @at(Slot { row, place: place - 1 }) is not none)
    and (cell.column == @columns - 1 or @at(Slot { row, place: place + 1 }) is not none)
}

// Whether two cells are side by side, and the tractor has passed between them and sown no corn.
pub fn Maze.joins(self, from: Cell, to: Cell) -> Bool {
  if not @has(from) or not @has(to) { return false }
  slot = slot_between(from, to) else return false
  @at(slot) is some(:gap | :opening)
}

// This says again what `joins` means, in terms of the places along a row.
pub proof fn joined_through_open_sides(maze: Maze, from: Cell, to: Cell) {
  spec (row, column) = (from.row, from.column)
  claim maze.joins(from, to) == maze.joins(to, from)
  claim if maze.joins(from, to) { maze.has(from) and from.neighbors().has(to) }
  claim if maze.has(from) and to.row == row + 1 and to.column == column {
    maze.joins(from, to) == (maze.at(Slot { row, place: 2 * column }) is some(:gap | :opening))
  }

  claim if maze.has(from) and to.row == row and to.column == column + 1 {
    maze.joins(from, to) == (maze.at(Slot { row, place: 2 * column + 1 }) is some(:gap | :opening))
  }
}

pub fn slot_between(a: Cell, b: Cell) -> Slot? {
  if (a.row - b.row).abs() + (a.column - b.column).abs() != 1 { return none }
  Slot { row: min(a.row, b.row), place: a.column + b.column }
}

pub fn Slot.is_far_side(self) -> Bool { @place % 2 == 0 }

pub fn Cell.neighbors(self) -> [Cell; 4] {
  [
    Cell { row: @row + 1, column: @column },
    Cell { row: @row, column: @column - 1 },
    Cell { row: @row, column: @column + 1 },
    Cell { row: @row - 1, column: @column },
  ]
}
