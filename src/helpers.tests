// Helpers that several modules' tests share.
import ./board { Board, Piece }
import ./circuit { Circuit }
import ./hole { Hole }
import ./layout { Layout }
import ./report { Report }

pub fn at(name: Str) -> Hole { hole.parse(name) else panic("not a hole") }

pub fn holes(names: Str) -> List<Hole> { names.words().map(name => at(name)) }

pub const blinker: Str = embed "../circuits/blinker.circuit"
pub const blinker_layout: Str = embed "../circuits/blinker.layout"

// Two parts of one leg each, which have to be connected.
pub const pair = "board 5 3\npart P header1\npart Q header1\nnet N P.1 Q.1\n"

// Builds a board from lines such as "R1 A1 E1", "jumper A2 C2" and "cut B3 B4".
pub fn build(circuit: Circuit, text: Str) -> Board {
  var board = Board.new(circuit.columns, circuit.rows)
  for line in text.lines() {
    (name, some(names)) = line.cut(' ') else continue
    match name {
      "cut" => for place in holes(names) { board.cut(place) }
      "jumper" => board.place(board.new_jumper(), holes(names))
      else => {
        number = circuit.parts.find_where(each_part => each_part.name == name) else panic("no part")
        board.place(:part(number), holes(names))
      }
    }
  }

  board
}

// Turns "a / b" into two lines, so that a test can give a short file on one.
pub fn unfold_lines(text: Str) -> Text { text.replace(" / ", "\n") }

// Writes out a circuit file from a shorter form, which has a slash between lines. In that form,
// "header1 P Q" stands for the lines "part P header1" and "part Q header1".
pub fn circuit_text(short: Str) -> Text {
  var text = ""
  for line in unfold_lines(short).lines() {
    if line.strip_prefix("header1 ") is some(names) {
      for name in names.words() { text.add("part {name} header1\n") }
    } else {
      text.add("{line}\n")
    }
  }

  text
}

// Returns the layout file of a board that has no comments.
pub fn plain_text(circuit: Circuit, board: Board) -> Text {
  layout.to_text(circuit, Layout { board })
}

// Leaves out the jumpers' numbers, which mean nothing.
pub fn contents(board: Board) -> (Set<(Size?, List<Hole>)>, Set<Hole>) {
  pieces = board.pieces.map(
    (piece, holes) => (if piece is :part(number) { some(number) } else { none }, copy holes)
  )
  (Set.of(pieces), board.cuts)
}

// The symbol that's shown on a hole has to say just what's there.
pub fn expect_true_symbol(symbol: Char, at: Hole, board: Board, checked: Report) {
  piece = board.occupants.get(at)?.piece
  is_loose = checked.gaps.any(gap => at == gap.from.at or at == gap.to.at)
  expect (symbol == 'X') == board.cuts.has(at)
  expect (symbol == '◎') == is_loose
  expect (symbol == '●') == (piece is some(:part(_)) and not is_loose)
  expect (symbol == '◆') == (piece is some(:jumper(_)))
}

// A small circuit with a net of three legs, two nets of two and an unused leg.
pub const tangle = """
  board 7 4
  part R1 resistor
  part R2 resistor
  part R3 resistor
  part R4 resistor
  net A R1.1 R2.1 R3.1
  net B R1.2 R4.1
  net C R2.2 R3.2
  """

pub type Column = Int where 0 <= it < 7
pub type Row = Int where 0 <= it < 4
pub type Addition = two_legs(Column, Row, Column, Row) | cut(Column, Row)

// Builds a board for `tangle`, leaving out what doesn't fit. The parts go on first, and then any
// more pairs of holes become jumpers.
pub fn random_board(additions: [Addition]) -> Board {
  var board = Board.new(7, 4)
  for addition in additions {
    match addition {
      :two_legs(column, row, other_column, other_row) => {
        piece: Piece = if board.pieces.size < 4 {
          :part(board.pieces.size)
        } else {
          board.new_jumper()
        }

        board.place(piece, [
          Hole { column, row },
          Hole { column: other_column, row: other_row },
        ]) catch _ {}
      }
      :cut(column, row) => board.cut(Hole { column, row }) catch _ {}
    }
  }

  board
}

// A slow, plain model of the copper: keeps merging the numbers of holes that touch.
pub fn plain_groups(board: Board) -> Map<Hole, Int> {
  var numbers = Map<Hole, Int>(), links = List<(Hole, Hole)>()
  for row in 0..board.rows {
    for column in 0..board.columns {
      (here, left) = (Hole { column, row }, Hole { column: column - 1, row })
      numbers[here] = row * board.columns + column
      if column > 0 and not board.cuts.has(here) and not board.cuts.has(left) {
        links.push((left, here))
      }
    }
  }

  for piece, ends in board.pieces {
    if piece is :jumper(_) { links.push((ends[0], ends[1])) }
  }

  for (a, b) in links {
    (from, to) = (numbers[a], numbers[b])
    for _, edit number in numbers {
      if number == from { number = to }
    }
  }

  numbers
}
