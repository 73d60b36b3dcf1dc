import ./circuit
import ./helpers { build }
import ./render
import ./report

const parts = "board 8 4\npart U1 dip4\npart R1 resistor\npart D1 led\nnet X U1.2 R1.1"
const layout = "U1 A1 B1 B4 A4\nR1 D1 D5\nD1 A6 D8\ncut A2 D3"

fn drawn(side: Side, zoom: Zoom) -> Text {
  parsed = circuit.parse(parts)
  board = build(parsed, layout)
  checked = report.check(parsed, board)
  frame = render.to_frame(
    draw(Scene { circuit: parsed, board, report: checked }, whole(board, zoom), side)
  )
  frame.text().lines().map(line => line.trim_end()).join("\n")
}

test "parts are drawn with their names and their problems, and hide no cut" {
  expect drawn(:top, :large) == """
          1   2   3   4   5   6   7   8

      A ══●1▒▒X▒▒▒▒▒▒4●━━━o━━━●A══o═══o══ A
          ▒▒▒▒▒U1▒▒▒▒▒▒        \u{2572}
      B ══●2━━o━━━o━━3●═══o═══o══█o═══o══ B
          ·                       █D1
      C ══o═══o═══o═══o═══o═══o═══o█══o══ C
          ·      R1                  \u{2572}
      D ══●1────██X██────2●━━━o━━━o━━K●══ D
    """
}

test "the soldering side is mirrored, and its words read forward" {
  expect drawn(:solder, :large) == """
          8   7   6   5   4   3   2   1

      A ══o═══o══A●━━━o━━━●4▒▒▒▒▒▒X▒▒1●══ A
                 \u{2571}        ▒▒▒▒▒▒U1▒▒▒▒▒
      B ══o═══o█══o═══o═══●3━━o━━━o━━2●══ B
            D1█                       ·
      C ══o══█o═══o═══o═══o═══o═══o═══o══ C
           \u{2571}                  R1      ·
      D ══●K━━o━━━o━━━●2────██X██────1●══ D
    """
}

test "the compact view names only each part's first leg" {
  expect drawn(:top, :compact).lines()[1] == "  A ══●1X▒▒▒●━o━●Ao═o══ A"
}
