import ./plain_plan { plain_jumpers }
import ./projects { Project, example, random_project, unwired_project }

fn chosen(circuit_lines: Str, pieces: Str) -> Text {
  project = example(circuit_lines, pieces)
  expect_plain_jumpers(project)
  jumpers(project.circuit, project.board).map(jumper => "{jumper.from}-{jumper.to}").join(" ")
}

test "of two jumpers that are as short, the first in reading order is taken" {
  expect chosen("board 5 3 / header1 P Q / net N P.1 Q.1", "P A2 / Q C2") == "A1-C1"
}

test "the shortest jumper is passed over if it would leave no way to another island" {
  expect chosen("board 4 4 / header1 P Q R / net N P.1 Q.1 R.1", "P A1 / Q B1 / R D1 / cut A3 B3")
    == "B2-D2 A2-D3"
}

test "a jumper keeps clear of one that's already planned" {
  expect chosen(
    "board 4 4 / header1 P Q R S / net N P.1 R.1 / net M Q.1 S.1",
    "P A1 / Q B1 / R C1 / S D1",
  ) == "A2-C2 B3-D3"
}

test "a jumper doesn't end under a part" {
  expect chosen(
    "board 5 5 / header1 P Q / part R1 resistor / net N P.1 Q.1",
    "R1 A2 E2 / P B1 / Q D1",
  ) == "B3-D3"
}

test "a group with an accidental join gets no jumper" {
  expect chosen("board 4 4 / header1 P Q R S / net N P.1 R.1 S.1", "P A1 / Q A2 / R B1 / S C1")
    == "B2-C2"
}

test "two clear jumpers and a spare strip are better than one that slants" {
  pieces = "U A2 B2 B5 A5 / cut A3 B3"
  expect chosen("board 6 3 / part U dip4 / net M U.2 U.4", pieces) == "A6-C6 B1-C1"
  expect chosen("board 6 2 / part U dip4 / net M U.2 U.4", pieces) == "A6-B1"
}

test "a spare stretch goes to one net, which can then link more islands to it" {
  legs = "P A1 / Q A4 / R A7 / S A10 / T A13 / cut A3 A6 A9 A12"
  expect chosen("board 14 2 / header1 P Q R S T / net N P.1 R.1 T.1 / net M Q.1 S.1", legs)
    == "A2-B2 A8-B8 A14-B14 A5-A11"
}

test "a pair's jumpers don't share a hole of the spare stretch" {
  // A2-C2 would leave no way to R, but a pair through B2 would bring the rest of strip B.
  legs = "P A1 / Q C1 / R A7 / cut A3 A4 B4 C3"
  expect chosen("board 7 3 / header1 P Q R / net N P.1 Q.1 R.1", legs) == "A2-A5 A6-C2"
}

test "a pair that fills its spare stretch may not use up two islands that another needs" {
  legs = "P A1 / Q C4 / R A8 / cut A3 A4 A5 B1 B4 C2 C5"
  expect chosen("board 8 3 / header1 P Q R / net N P.1 Q.1 R.1", legs) == "A6-C3 A2-A7"
}

test "a tie between pairs goes by all four ends, in reading order" {
  expect chosen("board 6 3 / header1 P Q / net N P.1 Q.1", "P B1 / Q B6 / cut A2 B4")
    == "A3-B3 A5-B5"

  // A2-B2 and B3-E3 are as short, but A5 comes before B2.
  expect chosen(
    "board 6 5 / header1 P Q R / net N P.1 Q.1 R.1",
    "P A1 / Q A6 / R E4 / cut A3 A4 B4 E2 E5",
  ) == "A2-C2 A5-C5 C3-E3"
}

test "a tie between jumpers that aren't clear goes by their ends, whichever way they run" {
  expect chosen(
    "board 6 3 / header1 P Q R S / net N P.1 Q.1 R.1",
    "P A1 / Q A6 / R C1 / S B2 / cut A4 C3",
  ) == "A2-C2 A3-A5"
}

fn expect_plain_jumpers(project: Project) {
  Project { circuit, board, .. } = project
  ends: List<List<Hole>> = jumpers(circuit, board).map(jumper => [jumper.from, jumper.to])
  expect ends.sorted_by(holes => holes[0].reading_order()) == plain_jumpers(circuit, board)
}

test "the jumpers are the plain model's" (seed: u64) {
  (columns, rows) = each((7, 6), (4, 9))
  expect_plain_jumpers(unwired_project(seed, columns, rows))
}

test "the jumpers are the plain model's among parts of every shape, and other jumpers" (seed: u64) {
  expect_plain_jumpers(random_project(seed, 10, 7))
}
