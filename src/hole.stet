// Positions on a board, always as they're seen from the top. The strips run along the rows.

// A board this long would measure two and a half meters.
pub const max_length = 1000

pub type Length = Int where 1 <= it <= max_length

// Counted from 0 at the top left. One may lie off the board, as the leg of a part in hand does.
pub data Hole { column: Int, row: Int }

pub fn Hole.plus(self, step: Hole) -> Hole {
  Hole { column: @column + step.column, row: @row + step.row }
}

pub fn Hole.minus(self, other: Hole) -> Hole {
  Hole { column: @column - other.column, row: @row - other.row }
}

// A quarter turn clockwise around the origin.
pub fn Hole.turned(self) -> Hole { Hole { column: -@row, row: @column } }
