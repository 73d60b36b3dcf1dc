// Positions on a board, always as they're seen from the top. The strips run along the rows.

// A board this long would measure two and a half meters.
pub const max_length = 1000

pub type Length = Int where 1 <= it <= max_length

// Counted from 0 at the top left. One may lie off the board, as the leg of a part in hand does.
pub data Hole { column: Int, row: Int }

pub fn Hole.plus(self, step: Hole) -> Hole {
  Hole { column: @column + step.column, row: @row + step.row }
}

pub fn Hole.minus(self, other: Hole) -> Hole {
  Hole { column: @column - other.column, row: @row - other.row }
}

// A quarter turn clockwise around the origin.
pub fn Hole.turned(self) -> Hole { Hole { column: -@row, row: @column } }

// Next to each other on one strip.
pub fn Hole.is_beside(self, other: Hole) -> Bool {
  @row == other.row and (@column - other.column).abs() == 1
}

pub fn Hole.reading_order(self) -> (Int, Int) { (@row, @column) }

const letter_count = 26

// Strips are named as a spreadsheet's columns are: A to Z, and then AA.
pub fn row_name(row: Int) -> Text {
  var name = "", rest = row + 1
  while rest > 0 {
    name = "{Char(u8('A' + (rest - 1) % letter_count))}{name}"
    rest = (rest - 1) / letter_count
  }

  name
}

// A hole's name, such as C12, is the same from either side of the board.
pub Hole is Shown {
  fn text(self) -> Text { "{row_name(@row)}{@column + 1}" }
}

pub fn parse(name: Str) -> Hole? {
  var row = 0, letters = 0
  while name.get(letters) is some(letter) and letter is 'A'..='Z' {
    row = try Length.of(row * letter_count + (letter - 'A') + 1)
    letters += 1
  }

  column = try Length.of(try name[letters..].parse_digits(10))
  if letters == 0 { none } else { Hole { column: column - 1, row: row - 1 } }
}

expect "{Hole { column: 11, row: 2 }} {row_name(25)} {row_name(26)}" == "C12 Z AA"
expect parse(each("", "A", "7", "A0", "a1", "A1B", "Aé", "A1001", "ZZZZZZZZZZZZZZZZ1")) is none

test "a hole reads back from its name" (column: Length, row: Length) {
  at = Hole { column: column - 1, row: row - 1 }
  expect parse("{at}") == at
}
