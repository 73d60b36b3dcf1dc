import ./circuit
import ./helpers { blinker, blinker_layout, contents, holes, plain_groups }
import ./layout
import ./plain_plan { plain_cuts, plain_jumpers }
import ./projects { Project, example, random_project, unwired_project }

// The jumpers are in reading order.
fn Plan.summary(self) -> (Text, Text, Outcome) {
  jumpers = @jumpers.sorted_by(jumper => jumper.from.reading_order())
  (layout.names(@cuts), jumpers.map(jumper => "{jumper.from}-{jumper.to}").join(" "), @outcome)
}

fn planned(circuit_lines: Str, pieces: Str) -> (Text, Text, Outcome) {
  Project { circuit, board, .. } = example(circuit_lines, pieces)
  make(circuit, board).summary()
}

test "the jumpers use the room that a cut has slid to make" {
  expect planned("board 4 3 / header1 P Q R / net N P.1 R.1", "P A1 / Q A4 / R C1")
    == ("A3", "A2-C2", :finished)
}

test "a chip is cut in two, and wired around" {
  (nets, chip) = ("part U dip4 / net M U.2 U.4", "U A2 B2 B5 A5")
  expect planned("board 6 3 / {nets}", chip) == ("A3 B3", "A6-C6 B1-C1", :finished)
  expect planned("board 6 2 / {nets}", chip) == ("A3 B3", "A6-B1", :finished)
}

test "the problems that a plan leaves are joins, missing connections and unplaced parts" {
  expect planned("board 4 4 / header1 P Q R S T / net N P.1 R.1 S.1", "P A1 / Q A2 / R B1 / S C1")
    == ("", "B2-C2", :problems(3))
}

test "the plan finishes the blinker from its parts alone" {
  parsed = circuit.parse(blinker)
  places = blinker_layout.lines().filter(line => line.starts_with("place")).join("\n")
  expect make(parsed, layout.parse(parsed, places).board).summary()
    == ("C8 D8 E8 F8", "A4-F4 A11-C11 B2-C2 C1-I1 D2-G2 E11-G11", :finished)
}

test "a board with no parts on it, or only one hole, has an empty plan" {
  expect planned("board 5 3 / header1 P Q / net N P.1 Q.1", "") == ("", "", :problems(2))
  expect planned("board 1 1 / header1 P", "P A1") == ("", "", :finished)
}

test "the check on a plan refuses a new join between nets, but not an old one" {
  Project { circuit, board, .. } =
    example("board 4 3 / header1 P Q R S / net N P.1 R.1 S.1", "P A1 / Q A2 / R B1 / S C1")
  for (ends, is_safe) in [("B2 C2", true), ("A3 A4", true), ("A3 B3", false)] {
    [from, to] = holes(ends) else panic("not two holes")
    expect keeps_nets_apart(circuit, board, with_jumpers(board, [Jumper { from, to }])) == is_safe
  }
}

test "the whole plan is the plain model's" (seed: u64) {
  Project { circuit, board, .. } = unwired_project(seed, 8, 5)
  cuts = plain_cuts(circuit, board)
  parted = plain_plan.with_cuts(board, cuts)
  expected = plain_plan.with_jumpers(parted, plain_jumpers(circuit, parted))
  expect contents(make(circuit, board).wired) == contents(expected)
}

// This goes by the plain model of the copper, and not by any of the plan's rules.
fn expect_no_harm(project: Project) {
  Project { circuit, board, .. } = project
  found = make(circuit, board)
  expect board.pieces.all((piece, legs) => found.wired.pieces.get(piece) == legs)
  expect found.wired.cuts == board.cuts.union(Set.of(found.cuts))
  expect found.wired.pieces.size == board.pieces.size + found.jumpers.size

  // The jumpers don't join two nets, even two that only the planned cuts have parted.
  legs = spots(circuit, board)
  (parted, after) = (plain_groups(board.with_cuts(found.cuts)), plain_groups(found.wired))
  var is_right = legs.size == circuit.pins.size
  for a in legs {
    for b in legs {
      is_joined = after[a.at] == after[b.at]
      if a.pin.net != b.pin.net { expect is_joined == (parted[a.at] == parted[b.at]) }
      if is_joined != (a.pin.net == b.pin.net) { is_right = false }
    }
  }

  expect (found.outcome is :finished) == is_right

  // Each cut is needed: without it, its copper would join two nets.
  for at in found.cuts {
    var mended = copy found.wired
    mended.mend(at)
    groups = plain_groups(mended)
    expect Set.of(legs.filter(leg => groups[leg.at] == groups[at]).map(leg => leg.pin.net)).size > 1
  }
}

test "a plan keeps what's mine, joins no nets, needs each cut and is right about finishing" (
  seed: u64,
) {
  expect_no_harm(unwired_project(seed, 12, 6))
  expect_no_harm(random_project(seed, 14, 8))
}
