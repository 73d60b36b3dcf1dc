// Helpers that several modules' tests share.
import ./board { Board }
import ./circuit { Circuit }
import ./hole { Hole }

pub fn at(name: Str) -> Hole { hole.parse(name) else panic("not a hole") }

pub fn holes(names: Str) -> List<Hole> { names.words().map(name => at(name)) }

pub const blinker: Str = embed "../circuits/blinker.circuit"
pub const blinker_layout: Str = embed "../circuits/blinker.layout"

// Builds a board from lines such as "R1 A1 E1", "jumper A2 C2" and "cut B3 B4".
pub fn build(circuit: Circuit, text: Str) -> Board {
  var board = Board.new(circuit.columns, circuit.rows)
  for line in text.lines() {
    (name, some(names)) = line.cut(' ') else continue
    match name {
      "cut" => for place in holes(names) { board.cut(place) }
      "jumper" => board.place(board.new_jumper(), holes(names))
      else => {
        number = circuit.parts.find_where(each_part => each_part.name == name) else panic("no part")
        board.place(:part(number), holes(names))
      }
    }
  }

  board
}
