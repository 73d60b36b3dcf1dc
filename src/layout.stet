// A board as text, with a line for each part, jumper and cut. Parts go by name, so a layout still
// loads after the circuit has gained parts or connections.
import ./board { Board, Piece }
import ./circuit { Circuit }
import ./hole { Hole }
import ./lines { Line }

pub fn names(holes: [Hole]) -> Text { holes.map(at => at.text()).join(" ") }

pub fn to_text(circuit: Circuit, board: Board) -> Text {
  var text = ""
  for number, part in circuit.parts {
    if board.pieces.get(:part(number)) is some(holes) {
      text.add("place {part.name} {names(holes)}\n")
    }
  }

  for ends in board.jumpers() { text.add("jumper {names(ends)}\n") }
  for at in board.sorted_cuts() { text.add("cut {at}\n") }
  text
}

pub fn parse(circuit: Circuit, text: Str) -> Board {
  var numbers = Map<Text, Size>()
  for number, part in circuit.parts { numbers[part.name] = number }

  var built = Board.new(circuit.columns, circuit.rows)
  for line in lines.split(text) {
    read_line(circuit, numbers, line, edit built) catch board.Refusal(reason) {
      fail line.mistake(reason.text())
    }
  }

  built
}

fn read_line(circuit: Circuit, numbers: Map<Text, Size>, line: Line, edit board: Board) {
  match line.words {
    ["place", name, ..] => {
      number = numbers.get(name) else fail line.mistake("the circuit has no part {name}")
      piece = Piece.part(number)
      if board.pieces.has(piece) { fail line.mistake("{name} is already placed") }
      holes = line.words[2..].map(word => read_hole(line, word))
      shape = circuit.parts[number].shape
      if not shape.allows(holes) {
        fail line.mistake("these holes don't suit {name}, a {shape.name()}")
      }

      board.place(piece, holes)
    }
    ["jumper", from, to] =>
      board.place(board.new_jumper(), [read_hole(line, from), read_hole(line, to)])
    ["cut", at] => board.cut(read_hole(line, at))
    else => fail line.mistake("write: place PART HOLE..., jumper HOLE HOLE, or cut HOLE")
  }
}

fn read_hole(line: Line, word: Str) -> Hole {
  hole.parse(word) else fail line.mistake("{word} isn't a hole, such as C12")
}
