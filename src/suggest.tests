import random { Rng }
import ./circuit
import ./helpers { Addition, blinker, blinker_layout, build, plain_groups, random_board, tangle }
import ./layout
import ./projects { random_project }
import ./verdict { Spot }

fn suggested(pieces: Str) -> Text {
  parsed = circuit.parse(tangle)
  layout.names(cuts(parsed, build(parsed, pieces)))
}

fn with_cuts(board: Board, holes: [Hole]) -> Board {
  var next = copy board
  for at in holes { next.cut(at) }
  next
}

test "a strip is cut halfway between two nets, unless there's no hole for it" {
  expect suggested("R1 A1 A5") == "A3"
  expect suggested(each("", "R1 A1 A2", "R1 A1 A5\ncut A2", "R1 A1 B1\nR2 A5 C1")) == ""
}

test "a jumper stays with the net that needs it, though another is nearer" {
  expect suggested("R1 A1 A7\nR2 C1 D1\njumper A5 C5") == "A6"
  expect suggested("R1 A1 A7\nR4 C1 D1\njumper A3 C3") == "A2"
}

test "two jumpers on one strip can go to different nets" {
  expect suggested("R1 A1 A7\nR2 B1 D1\nR4 C1 D3\njumper A3 B3\njumper A5 C5") == "A4 D2"
}

test "the suggestions finish the blinker" {
  parsed = circuit.parse(blinker)
  uncut = layout.parse(
    parsed,
    blinker_layout.lines().filter(line => not line.starts_with("cut")).join("\n"),
  ).board
  expect layout.names(cuts(parsed, uncut)) == "C8 D8 E8 F8"
  expect verdict.is_finished(parsed, with_cuts(uncut, cuts(parsed, uncut)))
}

// Returns whether the group that a hole is in has legs of two nets.
fn is_mixed(placed: [Spot], groups: Map<Hole, Int>, at: Hole) -> Bool {
  Set.of(placed.filter(spot => groups[spot.at] == groups[at]).map(spot => spot.pin.net)).size > 1
}

fn expect_right_cuts(parsed: Circuit, board: Board) {
  (placed, found) = (verdict.spots(parsed, board), cuts(parsed, board))
  after = plain_groups(with_cuts(board, found))
  all_cut = plain_groups(with_cuts(board, after.keys().filter(at => not board.occupants.has(at))))

  // A group still mixes nets only if some of it would with every empty hole cut.
  for spot in placed {
    expect is_mixed(placed, after, spot.at) == placed.any(
      other => after[other.at] == after[spot.at] and is_mixed(placed, all_cut, other.at)
    )
  }

  // So a group that was already right is never cut.
  for at in found {
    expect is_mixed(placed, plain_groups(with_cuts(board, found.filter(other => other != at))), at)
  }
}

test "the suggested cuts part all that can be parted, and each is needed" (
  additions: List<Addition>,
) {
  expect_right_cuts(circuit.parse(tangle), random_board(additions))
}

test "the suggested cuts are right on larger boards, with parts of every shape" (seed: u64) {
  (columns, rows) = each((14, 8), (30, 3))
  project = random_project(seed, columns, rows)
  expect_right_cuts(project.circuit, project.board)
}

test "a chain of jumpers stays with the net that needs it" {
  chain = "jumper A5 B5\njumper B3 C3\njumper C5 D5"
  expect suggested("R1 A1 A7\nR2 D1 B7\n{chain}") == "A6 B6"
}

test "a cut is suggested though its nets are also joined where no cut can help" {
  expect suggested("R1 A2 A4\njumper A1 B1\njumper B2 A5") == "A3"
}

test "a jumper that's only reached through two others stays with the net that needs it" {
  // R1 and R2 are one net, which needs all three jumpers. J1 is beside the middle one.
  parsed = circuit.parse(
    "board 7 5\npart R1 resistor\npart R2 resistor\npart J1 header1\nnet A R1.1 R1.2 R2.1 R2.2"
  )
  board = build(parsed, "R1 A1 A7\nR2 E1 E7\nJ1 B1\njumper A5 B5\njumper B3 D3\njumper D5 E5")
  expect layout.names(cuts(parsed, board)) == "B2"
}

// Jumpers join all the strips, some of them twice, and one net has legs on some. At the ends of the
// strips are unused legs, which need no jumper. Returns the cuts that finish the board too.
fn one_long_net(seed: u64) -> (Circuit, Board, List<Hole>) {
  var rng = random.new(seed), board = Board.new(41, 16)
  var rows = List.filled_by(board.rows, row => row)
  rng.shuffle(edit rows)
  var text = "board 41 16\n", answer = List<Hole>()
  for i, row in rows {
    for _ in 0..(if i == 0 { 0 } else if rng.chance(0.1) { 2 } else { 1 }) {
      other = rows[rng.between(max(i - 3, 0), i - 1)]
      ends = [inner_hole(edit rng, board, row), inner_hole(edit rng, board, other)]
      board.place(board.new_jumper(), ends)
    }
  }

  var count = 0
  for row in rows {
    for _ in 0..(if rng.chance(0.5) { 3 } else { 0 }) {
      text.add("part P{count} header1\nnet A P{count}.1\n")
      board.place(:part(count), [inner_hole(edit rng, board, row)])
      count += 1
    }

    (end, beside) = if rng.chance(0.5) { (0, 1) } else { (40, 39) }
    text.add("part P{count} header1\n")
    board.place(:part(count), [Hole { column: end, row }])
    answer.push(Hole { column: beside, row })
    count += 1
  }

  (circuit.parse(text), board, answer)
}

fn inner_hole(edit rng: Rng, board: Board, row: Int) -> Hole {
  loop {
    at = Hole { column: rng.between(2, board.columns - 3), row }
    if not board.occupants.has(at) { return at }
  }
}

test "if only one net needs the jumpers, the suggestions finish a board that cuts can finish" (
  seed: u64,
) {
  (parsed, board, answer) = one_long_net(seed)
  expect verdict.is_finished(parsed, with_cuts(board, answer))
  expect verdict.is_finished(parsed, with_cuts(board, cuts(parsed, board)))
}
