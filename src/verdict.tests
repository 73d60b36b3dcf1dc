import ./circuit
import ./helpers { blinker, blinker_layout, build }
import ./layout

fn verdict(pieces: Str) -> Bool {
  parsed = circuit.parse("board 6 4\npart R1 resistor\npart R2 resistor\nnet A R1.1 R2.1")
  is_finished(parsed, build(parsed, pieces))
}

test "a board is finished only if its groups match the nets exactly" {
  expect verdict("R1 A1 B1\nR2 A3 C3")
  expect not verdict("R1 A1 B1\nR2 A3 C3\ncut A2")
  expect not verdict("R1 A1 B1\nR2 C3 A3")
}

test "two unused legs mustn't touch" {
  expect not verdict("R1 A1 B1\nR2 A3 B3")
  expect verdict("R1 A1 B1\nR2 A3 B3\ncut B2")
}

test "a part that isn't placed leaves the board unfinished" {
  expect not verdict(each("", "R1 A1 B1"))
}

test "spare jumpers and cuts don't stop a board from being finished" {
  expect verdict("R1 A1 B1\nR2 A3 C3\njumper A6 D6\ncut D1")
}

test "the sample blinker is finished, and needs every piece and cut that it has" {
  parsed = circuit.parse(blinker)
  lines = blinker_layout.lines()
  expect is_finished(parsed, layout.parse(parsed, blinker_layout).board)
  for left_out in lines {
    expect not is_finished(
      parsed,
      layout.parse(parsed, lines.filter(line => line != left_out).join("\n")).board,
    )
  }
}
