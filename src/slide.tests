import ./layout
import ./plain_plan { plain_cuts }
import ./projects { Project, example, unwired_project }

fn slid(circuit_lines: Str, pieces: Str) -> Text {
  Project { circuit, board, .. } = example(circuit_lines, pieces)
  layout.names(cuts(circuit, board))
}

test "a cut slides just far enough to leave room for a jumper" {
  expect slid("board 4 3 / header1 P Q R / net N P.1 R.1", "P A1 / Q A4 / R C1") == "A3"
  expect slid("board 4 3 / header1 P Q R / net N Q.1 R.1", "P A1 / Q A4 / R C1") == "A2"
  expect slid("board 9 3 / header1 P Q R / net N P.1 R.1", "P A1 / Q A9 / R C1") == "A5"
}

test "a hole under a part is no room, and a cut may slide into one" {
  parts = "part R1 resistor / part R2 resistor / part R3 resistor"
  covered = "R1 A3 C3 / R2 A5 C5 / R3 A6 C6 / cut A4 C2 C4"
  expect slid(
    "board 7 4 / header1 P Q S / {parts} / net N Q.1 S.1",
    "P B1 / Q B7 / S D1 / {covered}",
  ) == "B3"
}

test "of two holes that are as good and as near, a cut takes the left one" {
  // Two holes are left open, and each net needs both.
  Project { circuit, board, .. } = example(
    "board 5 3 / header1 P Q R S J K / net N P.1 R.1 S.1 / net M Q.1 J.1 K.1",
    "P A1 / Q A5 / R B1 / S C1 / J B5 / K C5 / cut B3 C3",
  )
  expect layout.names(cuts(circuit, board)) == "A2"
}

test "a cut counts the room that an earlier one has made" {
  // T has one open hole, so once P has one too, there's nothing for R to gain.
  expect slid(
    "board 4 3 / header1 P Q R S T / net N P.1 R.1 T.1",
    "P A1 / Q A4 / R B1 / S B4 / T C1 / cut C3",
  ) == "A3 B2"
}

test "the cuts slide as the plain model's do" (seed: u64) {
  Project { circuit, board, .. } = unwired_project(seed, 8, 4)
  expect cuts(circuit, board) == plain_cuts(circuit, board)
}
