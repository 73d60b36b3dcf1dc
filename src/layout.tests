import ./circuit
import ./helpers { build, contents, plain_text }
import ./lines { Mistake }
import ./projects { random_project }

const parts = "board 6 5\npart R1 resistor\npart U1 dip4"
const saved = "place R1 A1 E2\nplace U1 A6 A5 D5 D6\njumper B2 A3\njumper C1 C3\ncut B5\ncut C2\n"

test "a layout is written in order, and reads back" {
  parsed = circuit.parse(parts)
  board = build(parsed, "cut C2 B5\njumper C1 C3\nU1 A6 A5 D5 D6\njumper B2 A3\nR1 A1 E2")
  expect plain_text(parsed, board) == saved
  expect plain_text(parsed, parse(parsed, saved).board) == saved
}

test "any board reads back as it was written" (seed: u64) {
  project = random_project(seed, 12, 30)
  loaded = parse(project.circuit, plain_text(project.circuit, project.board))
  expect contents(loaded.board) == contents(project.board)
}

test "a cut that's listed twice keeps both of its comments" {
  parsed = circuit.parse(parts)
  loaded = parse(parsed, "cut A1 # screw\ncut A1\ncut A1 # 3 mm")
  expect to_text(parsed, loaded) == "cut A1 # screw\ncut A1 # 3 mm\n"
}

test "a jumper's comment stays with its two holes, whichever end comes first" {
  parsed = circuit.parse(parts)
  loaded = parse(parsed, "jumper A1 B1 # blue")
  expect to_text(parsed, loaded.with_board(build(parsed, "jumper C1 D1\njumper B1 A1")))
    == "jumper B1 A1 # blue\njumper C1 D1\n"
  expect to_text(parsed, loaded.with_board(build(parsed, "jumper A1 C1")))
    == "# blue\njumper A1 C1\n"
}

test "a layout still loads after the circuit has grown" {
  grown = circuit.parse("board 9 9\npart D1 led\npart U1 dip4\npart R1 resistor")
  expect parse(grown, saved).board.pieces[:part(2)] == helpers.holes("A1 E2")
}

test "a layout that breaks a rule, or doesn't suit the circuit, is refused" {
  (line, message) = each(
    ("jumper A1 A2", "A1 already holds a leg"),
    ("jumper A2 A2", "A2 already holds a leg"),
    ("cut A1", "A1 already holds a leg"),
    ("jumper A2 C2", "The strip is cut at C2"),
    ("cut F1", "F1 is off the board"),
    ("cut 1F", "1F isn't a hole, such as C12"),
    ("place R2 A2 A3", "the circuit has no part R2"),
    ("place R1 A2 A3", "R1 is already placed"),
    ("place U1", "these holes don't suit U1, a dip4"),
    ("place U1 A3 B3 B5 A5", "these holes don't suit U1, a dip4"),
    ("place U1 A6 B6 B3 A3", "these holes don't suit U1, a dip4"),  // It's upside down.
    ("board 6 5", "write: place PART HOLE..., jumper HOLE HOLE, or cut HOLE"),
  )
  expect parse(circuit.parse(parts), "place R1 A1 E1\ncut C2\n{line}") fails Mistake {
    line: 3,
    message: found,
  } and found == message
}

test "a control character in a layout is reported before a mistake on an earlier line" {
  expect parse(circuit.parse(parts), "oops\n{each("cut \x1b[2J", "\x0b")}") fails Mistake {
    line: 2,
    message: "it has a control character",
  }
}
