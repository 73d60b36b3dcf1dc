import ./circuit
import ./helpers { Addition, build, random_board, tangle }
import ./hole { Hole }

test "a finished sheet has both sides and a list to build from" {
  parsed = circuit.parse("board 5 2\npart D1 led red\npart R1 resistor\nnet X D1.K R1.1")
  board = build(parsed, "D1 A1 B1\nR1 A4 B5\ncut A2 B4\njumper A3 B3")
  expect to_text(parsed, board, :large) == """
    Finished. The board has 2 strips of 5 holes.

    Top view
          1   2   3   4   5

      A ══●A═ X ══◆═══●1══o══ A
          █D1     │     █R1
      B ══●K══o═══◆══ X ═2●══ B

    Soldering side
          5   4   3   2   1

      A ══o══1●═══◆══ X ═A●══ A
          R1█     │     D1█
      B ══●2═ X ══◆═══o══K●══ B

    The soldering side is the board turned over from left to right.
    X is a cut, ● a part's leg and ◆ a jumper's end.

    Cuts
      A2 B4

    Jumpers
      A3 to B3

    Parts
      D1 led red: A at A1, K at B1
      R1 resistor: 1 at A4, 2 at B5

    """
}

test "an unfinished sheet says so first, and why" {
  parsed = circuit.parse(tangle)
  expect to_text(parsed, build(parsed, "R1 A1 A3\nR2 B1 C1\nR3 B3 C3"), :compact).lines()[..6] == [
    "NOT FINISHED. The board has 4 strips of 7 holes.",
    "",
    "Problems",
    "  R4 isn't placed",
    "  R1.1 (A) is joined to R1.2 (B) by A1-A3",
    "  A is missing from R1.1 at A1 to R2.1 at B1",
  ]
}

test "every leg and cut is in its hole on top, and in the mirrored one behind" (
  additions: List<Addition>,
  zoom: Zoom,
) {
  board = random_board(additions)
  lines = to_text(circuit.parse(tangle), board, zoom).lines()
  for side in Side.all {
    title = lines.find(side.title) else panic("a side is missing")
    for row in 0..4 {
      line = lines[title + 1 + (row + 1) * zoom.down].char_list()
      for column in 0..7 {
        at = Hole { column, row }
        symbol = line[6 + zoom.across * (if side is :top { column } else { 6 - column })]
        piece = board.occupants.get(at)?.piece
        expect (symbol == 'X') == board.cuts.has(at)
        expect (symbol == '●') == (piece is some(:part(_)))
        expect (symbol == '◆') == (piece is some(:jumper(_)))
      }
    }
  }
}
