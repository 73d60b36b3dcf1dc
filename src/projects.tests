// Gives a test a circuit and a board for it, either from a few words or made up. A seed decides
// all that's made up, since generated lists are too short to fill a board.
import random { Rng }
import ./board { Board }
import ./circuit { Circuit }
import ./drawing { Scene }
import ./helpers { build, circuit_text, unfold_lines }
import ./hole { Hole, Length }
import ./report { Report }
import ./shape { Shape }

// `report` is what the check says of the board.
pub data Project { circuit: Circuit, board: Board, report: Report }

pub fn Project.new(take circuit: Circuit, take board: Board) -> Project {
  checked = report.check(circuit, board)
  Project { circuit, board, report: checked }
}

// Shows the board and its problems, with nothing held, picked out or proposed.
pub fn Project.scene(self) -> Scene { Scene { circuit: @circuit, board: @board, report: @report } }

// Takes what `circuit_text` and `build` do, as in example("board 5 3 / header1 P", "P A1 / cut
// A2").
pub fn example(circuit_lines: Str, pieces: Str) -> Project {
  parsed = circuit.parse(circuit_text(circuit_lines))
  Project.new(parsed, build(parsed, unfold_lines(pieces)))
}

const shapes: List<Text> = [
  "resistor", "inductor", "diode", "capacitor", "electrolytic", "led", "transistor", "header1",
  "header3", "dip4", "dip8", "widedip6",
]

// Has parts of every shape. The board may be sparse or crowded, and some parts may be left off it.
pub fn random_project(seed: u64, columns: Length, rows: Length) -> Project {
  var rng = random.new(seed)
  (parsed, _) = random_circuit(edit rng, columns, rows)
  var board = Board.new(columns, rows)
  for number, part in parsed.parts {
    for _ in 0..3 {
      board.place(:part(number), random_legs(edit rng, board, part.shape)) catch _ { continue }
      break
    }
  }

  room = columns * rows
  scatter(edit rng, edit board, most_jumpers: room / 6, most_cuts: room / 4)
  Project.new(parsed, board)
}

// Has small parts in a few nets, and hardly any jumpers, so that there's a lot to wire and often
// little room for it.
pub fn unwired_project(seed: u64, columns: Length, rows: Length) -> Project {
  var rng = random.new(seed), text = "board {columns} {rows}\n"
  (room, net_count) = (columns * rows, rng.between(1, 4))
  for number in 0..rng.between(2, 2 + room / 6) {
    word = if rng.chance(0.8) {
      "header1"
    } else {
      ["resistor", "transistor", "dip4"][rng.below(3)]
    }

    text.add("part P{number} {word}\n")
    for leg_name in (shape.parse(word) else panic("not a shape")).leg_names() {
      if rng.chance(0.9) {
        text.add("net N{rng.below(net_count)} P{number}.{leg_name}\n")
      }
    }
  }

  parsed = circuit.parse(text)
  var board = Board.new(columns, rows)
  for number, part in parsed.parts {
    board.place(:part(number), random_legs(edit rng, board, part.shape)) catch _ {}
  }

  scatter(edit rng, edit board, most_jumpers: 2, most_cuts: room / 2)
  Project.new(parsed, board)
}

// Adds jumpers and cuts anywhere, leaving out those that don't fit.
fn scatter(edit rng: Rng, edit board: Board, most_jumpers: Int, most_cuts: Int) {
  for _ in 0..rng.between(0, most_jumpers) {
    ends = [random_hole(edit rng, board), random_hole(edit rng, board)]
    board.place(board.new_jumper(), ends) catch _ {}
  }

  for _ in 0..rng.between(0, most_cuts) {
    board.cut(random_hole(edit rng, board)) catch _ {}
  }
}

// Also returns the net that the circuit's text gives each leg, by a name such as P0.1. A leg that's
// in none has its own name there.
pub fn random_circuit(edit rng: Rng, columns: Length, rows: Length) -> (Circuit, Map<Text, Text>) {
  var text = "board {columns} {rows}\n", nets = Map<Text, Text>()
  part_count = rng.between(1, 1 + columns * rows / 12)
  net_count = rng.between(1, 2 + part_count)
  for number in 0..part_count {
    word = shapes[rng.below(shapes.size)]
    text.add("part P{number} {word}\n")
    for leg_name in (shape.parse(word) else panic("not a shape")).leg_names() {
      leg = "P{number}.{leg_name}"
      nets[leg] = if rng.chance(0.15) { leg } else { "N{rng.below(net_count)}" }
      if nets[leg] != leg { text.add("net {nets[leg]} {leg}\n") }
    }
  }

  (circuit.parse(text), nets)
}

// Gives the parts and legs other names. `new_name` is asked until it gives one that's free.
pub fn Project.renamed(self, new_name: fn() -> Text) -> Project {
  original = @circuit
  var taken = Set<Text>(), text = "board {original.columns} {original.rows}\n"
  while taken.size < original.pins.size + original.parts.size { taken.add(new_name()) }
  names = taken.keys()
  (leg_names, part_names) = (names[..original.pins.size], names[original.pins.size..])
  for number, part in original.parts {
    legs = leg_names[part.first_pin..part.first_pin + part.leg_names.size]
    text.add("part {part_names[number]} {part.shape.name()}\n")
    text.add("legs {part_names[number]} {legs.join(" ")}\n")
  }

  for i, pin in original.pins {
    text.add("net N{pin.net} {part_names[pin.part]}.{leg_names[i]}\n")
  }

  Project.new(circuit.parse(text), @board)
}

fn random_hole(edit rng: Rng, board: Board) -> Hole {
  Hole { column: rng.below(board.columns), row: rng.below(board.rows) }
}

// The part is turned any way, and may be stretched if its shape allows that.
fn random_legs(edit rng: Rng, board: Board, of: Shape) -> List<Hole> {
  var legs = of.footprint()
  for _ in 0..rng.below(4) { legs = legs.map(offset => offset.turned()) }
  first = random_hole(edit rng, board)
  legs = legs.map(offset => first.plus(offset))
  if of is :leaded(_) and rng.chance(0.5) { legs[1] = random_hole(edit rng, board) }
  legs
}
