// Makes up a circuit with parts of every shape, and a board for it. A seed decides everything,
// since generated lists are too short to fill a board.
import random { Rng }
import ./board { Board }
import ./circuit { Circuit }
import ./hole { Hole, Length }
import ./shape { Shape }

// `nets` has the net that the circuit's text gives each leg, by a name such as P0.1. A leg that's
// in none has its own name there.
pub data Project { circuit: Circuit, board: Board, nets: Map<Text, Text> }

const shapes: List<Text> = [
  "resistor", "inductor", "diode", "capacitor", "electrolytic", "led", "transistor", "header1",
  "header3", "dip4", "dip8", "widedip6",
]

// The board may be sparse or crowded, and some of the parts may be left off it.
pub fn random_project(seed: u64, columns: Length, rows: Length) -> Project {
  var rng = random.new(seed)
  room = columns * rows
  (text, nets) = random_circuit(edit rng, rng.between(1, 1 + room / 12))
  parsed = circuit.parse("board {columns} {rows}\n{text}")
  var board = Board.new(columns, rows)
  for number, part in parsed.parts {
    for _ in 0..3 {
      board.place(:part(number), random_legs(edit rng, board, part.shape)) catch _ { continue }
      break
    }
  }

  for _ in 0..rng.between(0, room / 6) {
    ends = [random_hole(edit rng, board), random_hole(edit rng, board)]
    board.place(board.new_jumper(), ends) catch _ {}
  }

  for _ in 0..rng.between(0, room / 4) {
    board.cut(random_hole(edit rng, board)) catch _ {}
  }

  Project { circuit: parsed, board, nets }
}

// Has small parts in a few nets, and hardly any jumpers, so that there's a lot to wire and often
// little room for it.
pub fn unwired_project(seed: u64, columns: Length, rows: Length) -> (Circuit, Board) {
  var rng = random.new(seed), text = "board {columns} {rows}\n"
  (room, net_count) = (columns * rows, rng.between(1, 4))
  for number in 0..rng.between(2, 2 + room / 6) {
    word = if rng.chance(0.8) {
      "header1"
    } else {
      ["resistor", "transistor", "dip4"][rng.below(3)]
    }

    text.add("part P{number} {word}\n")
    for leg_name in (shape.parse(word) else panic("not a shape")).leg_names() {
      if rng.chance(0.9) {
        text.add("net N{rng.below(net_count)} P{number}.{leg_name}\n")
      }
    }
  }

  parsed = circuit.parse(text)
  var board = Board.new(columns, rows)
  for number, part in parsed.parts {
    board.place(:part(number), random_legs(edit rng, board, part.shape)) catch _ {}
  }

  for _ in 0..rng.below(3) {
    ends = [random_hole(edit rng, board), random_hole(edit rng, board)]
    board.place(board.new_jumper(), ends) catch _ {}
  }

  for _ in 0..rng.between(0, room / 2) {
    board.cut(random_hole(edit rng, board)) catch _ {}
  }

  (parsed, board)
}

fn random_circuit(edit rng: Rng, part_count: Int) -> (Text, Map<Text, Text>) {
  var text = "", nets = Map<Text, Text>()
  net_count = rng.between(1, 2 + part_count)
  for number in 0..part_count {
    word = shapes[rng.below(shapes.size)]
    text.add("part P{number} {word}\n")
    for leg_name in (shape.parse(word) else panic("not a shape")).leg_names() {
      leg = "P{number}.{leg_name}"
      nets[leg] = if rng.chance(0.15) { leg } else { "N{rng.below(net_count)}" }
      if nets[leg] != leg { text.add("net {nets[leg]} {leg}\n") }
    }
  }

  (text, nets)
}

// Returns the same circuit with other names. `new_name` is asked until it gives one that's free.
pub fn renamed(original: Circuit, new_name: fn() -> Text) -> Circuit {
  var taken = Set<Text>(), text = "board {original.columns} {original.rows}\n"
  while taken.size < original.pins.size + original.parts.size { taken.add(new_name()) }
  names = taken.keys()
  (leg_names, part_names) = (names[..original.pins.size], names[original.pins.size..])
  for number, part in original.parts {
    legs = leg_names[part.first_pin..part.first_pin + part.leg_names.size]
    text.add("part {part_names[number]} {part.shape.name()}\n")
    text.add("legs {part_names[number]} {legs.join(" ")}\n")
  }

  for i, pin in original.pins {
    text.add("net N{pin.net} {part_names[pin.part]}.{leg_names[i]}\n")
  }

  circuit.parse(text)
}

fn random_hole(edit rng: Rng, board: Board) -> Hole {
  Hole { column: rng.below(board.columns), row: rng.below(board.rows) }
}

// The part is turned any way, and may be stretched if its shape allows that.
fn random_legs(edit rng: Rng, board: Board, of: Shape) -> List<Hole> {
  var legs = of.footprint()
  for _ in 0..rng.below(4) { legs = legs.map(offset => offset.turned()) }
  first = random_hole(edit rng, board)
  legs = legs.map(offset => first.plus(offset))
  if of is :leaded(_) and rng.chance(0.5) { legs[1] = random_hole(edit rng, board) }
  legs
}
