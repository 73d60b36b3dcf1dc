import ./helpers { contents }
import ./projects { Project, example }

const parts =
  "board 6 4 / header1 P Q / part U dip4 / part J header3 / part D led / part V transistor"

// Pushes column 3 and those after it.
fn pushed(pieces: Str, step: Step) -> Board {
  Project { circuit, board, .. } = example(parts, pieces)
  Push { first: 2, last: 5, step }.apply(circuit, board)
}

fn becomes(before: Str, step: Step, after: Str) -> Bool {
  contents(pushed(before, step)) == contents(example(parts, after).board)
}

fn reason(pieces: Str, step: Step) -> Text {
  _ = pushed(pieces, step) catch Refusal(refusal) { return refusal.text() }
  panic("it wasn't refused")
}

test "things that are side by side are pushed together" {
  (near, far) = ("D A3 A4 / jumper A5 B3 / cut B4 B5", "D A4 A5 / jumper A6 B4 / cut B5 B6")
  expect becomes(near, 1, far) and becomes(far, -1, near)
}

test "a push makes a jumper, or any part that stretches, longer or shorter" {
  (short, long) =
    each(("D A2 A3", "D A2 A4"), ("V A3 B2 C4", "V A4 B2 C5"), ("jumper D3 A1", "jumper D4 A1"))
  expect becomes(short, 1, long) and becomes(long, -1, short)
}

test "a push moves a chip or a header whole, or not at all" {
  expect becomes("U A4 A3 D3 D4", 1, "U A5 A4 D4 D5")
  expect becomes("U A2 A1 D1 D2 / J A3 B3 C3", 1, "U A2 A1 D1 D2 / J A4 B4 C4")
}

test "a push that would stretch or squeeze a chip or a header is refused" {
  (pieces, name) = each(("U A1 B1 B4 A4", "U"), ("U A3 A2 D2 D3", "U"), ("J A2 A3 A4", "J"))
  expect reason(pieces, each(-1, 1))
    == "Only some of {name}'s legs would move, and it can't be stretched"
}

test "nothing is pushed off the board" {
  expect reason("P A6", 1) == "The leg at A6 would leave the board"
  expect reason("jumper A1 D6", 1) == "The jumper's end at D6 would leave the board"
  expect reason("P C6 / cut B6", 1) == "The cut at B6 would leave the board"
}

test "a push never puts a leg on a leg or a cut, nor a cut on a leg" {
  expect reason(each("P A2 / Q A3", "D A2 A3"), -1) == "The leg at A3 would land on the leg at A2"
  expect reason("P A3 / cut A2", -1) == "The leg at A3 would land on the cut at A2"
  expect reason("P A2 / cut A3", -1) == "The cut at A3 would land on the leg at A2"
  expect reason("jumper B2 B3", -1) == "The jumper's end at B3 would land on the jumper's end at B2"
}

test "a cut that lands on another makes one cut with it" {
  expect becomes("P A1 / Q A4 / cut A2 A3", -1, "P A1 / Q A3 / cut A2")
}

test "empty columns are nothing to push" {
  expect reason(each("", "P A2 / cut B2"), each(-1, 1)) == "There's nothing to push"
}
