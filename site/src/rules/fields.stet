// The fields that can be played.
import ./maze { Cell, Span }

// Colors show which passages each group can reach. Warnings also mark whoever is about to be sealed
// in, and a coach also stops the tractor to teach.
pub type Help = coach | warnings | colors | unaided

// The planter tries to seal a group in `threats` times, and takes `pace` seconds to pass a slot.
// A Wild Field gets its seed from its number, in wild.stet. People keep those numbers, so its size,
// its families and its threats have to stay as they are.
pub table Field | title: Str | columns: Span | rows: Span | families: Int | threats: Int | pace: F64
    | help: Help | seed: Int? {
  furrow  | "First Furrow"   | 6  | 7  | 3 | 3  | 0.62 | :coach    | 11
  patch   | "Pumpkin Patch"  | 7  | 9  | 4 | 5  | 0.56 | :warnings | 3
  hollow  | "Cider Hollow"   | 8  | 10 | 5 | 7  | 0.52 | :colors   | 2
  hill    | "Scarecrow Hill" | 9  | 11 | 6 | 9  | 0.5  | :unaided  | 5
  acre    | "The Long Acre"  | 10 | 13 | 7 | 11 | 0.45 | :unaided  | 2
  harvest | "Last Harvest"   | 11 | 14 | 8 | 14 | 0.4  | :unaided  | 4
  wild    | "Wild Field"     | 9  | 12 | 6 | 10 | 0.48 | :unaided  | none
}

// So `field == :wild` is all that code has to ask.
claim every field: Field { (field.seed is none) == (field == :wild) }

pub const starting_tokens = 2

// This many rows are planted before the player joins in.
pub const head_start = 2

// Half of the families come in along the first row. The rest wait at gates up the two sides.
pub fn Field.gates(self) -> List<Cell> {
  early = @families.ceil_div(2)
  late = @families - early
  front = List.filled_by(early, i => Cell { row: 0, column: (2 * i + 1) * @columns / (2 * early) })
  sides = List.filled_by(late, i => Cell {
    row: head_start + (i + 1) * (@rows - head_start - 1) / (late + 1),
    column: if i % 2 == 0 { 0 } else { @columns - 1 },
  })

  front + sides
}

// The threats are spread evenly over the rows after the head start.
pub fn Field.threats_in(self, row: Int) -> Int { @threats_before(row + 1) - @threats_before(row) }

fn Field.threats_before(self, row: Int) -> Int {
  (max(row - head_start, 0) * @threats).ceil_div(@rows - head_start)
}

pub fn Field.next(self) -> Field? { Field.all.get(Int(self) + 1) }
