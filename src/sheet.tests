import ./circuit
import ./helpers { Addition, build, contents, expect_true_symbol, pair, random_board, tangle }
import ./hole { Hole }
import ./projects { Project, example, random_project }

test "a finished sheet has both sides and a list to build from" {
  parsed = circuit.parse("board 5 2\npart D1 led red\npart R1 resistor\nnet X D1.K R1.1")
  board = build(parsed, "D1 A1 B1\nR1 A4 B5\ncut A2 B4\njumper A3 B3")
  expect to_text(parsed, board, :large) == """
    Finished. The board has 2 strips of 5 holes.

    Top view
          1   2   3   4   5

      A ══●A═ X ══◆═══●1══o══ A
          █D1     │     █R1
      B ══●K══o═══◆══ X ═2●══ B

    Soldering side
          5   4   3   2   1

      A ══o══1●═══◆══ X ═A●══ A
          R1█     │     D1█
      B ══●2═ X ══◆═══o══K●══ B

    The soldering side is the board turned over from left to right.
    X is a cut, ● a part's leg and ◆ a jumper's end.

    Cuts
      A2 B4

    Jumpers
      A3 to B3

    Parts
      D1 led red: A at A1, K at B1
      R1 resistor: 1 at A4, 2 at B5

    """
}

test "an unfinished sheet says so first, and why" {
  parsed = circuit.parse(tangle)
  expect to_text(parsed, build(parsed, "R1 A1 A3\nR2 B1 C1\nR3 B3 C3"), :compact).lines()[..6] == [
    "NOT FINISHED. The board has 4 strips of 7 holes.",
    "",
    "Problems",
    "  R4 isn't placed",
    "  R1.1 (A) is joined to R1.2 (B) by A1-A3",
    "  A is missing from R1.1 at A1 to R2.1 at B1",
  ]
}

// Reads what the sheet has on each hole of one side.
fn symbols(circuit: Circuit, board: Board, zoom: Zoom, side: Side) -> Map<Hole, Char> {
  lines = to_text(circuit, board, zoom).lines()
  title = lines.find(side.title) else panic("a side is missing")
  var found = Map<Hole, Char>()
  for row in 0..board.rows {
    line = lines[title + 1 + (row + 1) * zoom.down].char_list()
    for column in 0..board.columns {
      from_left = if side is :top { column } else { board.columns - 1 - column }
      found[Hole { column, row }] = line[6 + zoom.across * from_left]
    }
  }

  found
}

fn holes_with(symbol: Char, shown: Map<Hole, Char>) -> Text {
  layout.names(shown.keys().filter(at => shown[at] == symbol))
}

test "both ends of a missing connection are marked, even with no room for a dot" {
  (parsed, zoom, side) = (circuit.parse(pair), each(Zoom.all), each(Side.all))
  apart = build(parsed, "P A2\nQ B2")
  expect holes_with('◎', symbols(parsed, apart, zoom, side)) == "A2 B2"
  expect to_text(parsed, apart, zoom).contains("\n◎ is a leg at one end of a missing connection.\n")

  joined = build(parsed, "P A2\nQ B2\njumper A4 B4")
  expect holes_with('●', symbols(parsed, joined, zoom, side)) == "A2 B2"
  expect not to_text(parsed, joined, zoom).contains("◎")
}

test "the X of a name doesn't pass for a cut" {
  parsed = circuit.parse("board 7 3\npart J1 header2\nlegs J1 TX RX")
  board = build(parsed, "J1 A2 B2\ncut A6")
  expect holes_with('X', symbols(parsed, board, each(Zoom.all), each(Side.all))) == "A6"
  for label in ["●TX", "●RX", "TX●", "RX●"] {
    expect to_text(parsed, board, :large).contains(label)
  }
}

test "a name that would put an X on a hole takes its next place" {
  parsed = circuit.parse("board 4 1\npart X1 header1\nlegs X1 much_too_long")
  expect to_text(parsed, build(parsed, "X1 A4"), :compact).contains("A ══o═o═o═●X1 A")

  // From the right of its leg, this X would be on A2 from behind. There's no hole left of A1.
  expect to_text(parsed, build(parsed, "X1 A1"), :compact).contains("A X1●═o═o═o══ A")
}

// Returns one strip as the sheet shows it, on top and then on the soldering side.
fn both_sides(circuit_lines: Str, pieces: Str, zoom: Zoom, strip: Str) -> List<Text> {
  Project { circuit, board, .. } = example(circuit_lines, pieces)
  to_text(circuit, board, zoom)
    .lines()
    .filter(line => line.starts_with("  {strip} "))
    .map(line => Text(line))
}

test "a part's name doesn't run into another part's leg number" {
  parts = "board 4 4 / part Q1 transistor / part Q2 transistor / net A Q1.2 Q2.1 / net B Q1.3 Q2.2"
  pieces = "Q1 A2 B2 C2 / Q2 B3 C3 D3"
  strip = both_sides(parts, pieces, :large, "C")
  expect strip[0].contains("3●═Q2●2") and strip[1].contains("2●Q2═●3")

  project = example(parts, pieces)
  names = drawing.draw(project.scene(), drawing.whole(project.board, :large), each(Side.all)).labels
    .filter(label => label.ink is not :ruler)
  expect names.map(label => label.text).sorted() == ["1", "1", "2", "2", "3", "3", "Q1", "Q2"]
}

test "a part's name doesn't run into another part's leg number in the compact view" {
  parts = "board 5 4 / part Q1 transistor / part C1 electrolytic / net N Q1.1 C1.+"
  strip = both_sides(parts, "Q1 C2 B2 A2 / C1 C4 D4", :compact, "C")
  expect strip[0].contains("1●═C1●+") and strip[1].contains("+●C1═●1")
}

test "the names of one part's legs don't run together" {
  parts = "board 6 3 / part R1 resistor / legs R1 z aa / net N R1.z R1.aa"
  expect both_sides(parts, "R1 B2 B3", :large, "B")[0].contains("●z█─●aa")
}

test "a transistor's legs are named in their own order, on both sides" {
  parsed = circuit.parse("board 5 3\npart Q1 transistor\nlegs Q1 E B C")
  board = build(parsed, "Q1 A2 B2 C2")
  lines = to_text(parsed, board, :large).lines()
  for (strip, name) in [("A", "E"), ("B", "B"), ("C", "C")] {
    [top, behind] =
      lines.filter(line => line.starts_with("  {strip} ═")) else panic("not two sides")
    expect top.contains("●{name}") and behind.contains("{name}●")
  }

  compact = to_text(parsed, board, :compact)
  expect compact.contains("A ══o═●E") and compact.contains("E●═o══ A")
}

test "every leg and cut is in its hole on top, and in the mirrored one behind" (
  additions: List<Addition>,
  zoom: Zoom,
) {
  (parsed, board) = (circuit.parse(tangle), random_board(additions))
  checked = report.check(parsed, board)
  for side in Side.all {
    for at, symbol in symbols(parsed, board, zoom, side) {
      expect_true_symbol(symbol, at, board, checked)
    }
  }

  expect to_text(parsed, board, zoom).contains("◎ is") == not checked.gaps.is_empty()
}

// Returns the lines under a title, without their indentation.
fn listed(sheet: Str, title: Str) -> List<Text> {
  (_, some(rest)) = sheet.cut_text("\n\n{title}\n") else return []
  rest.cut_text("\n\n").0.lines().map(line => Text(line.trim()))
}

test "someone who follows the sheet's lists builds the same board" (seed: u64) {
  project = random_project(seed, 14, 8)
  sheet = to_text(project.circuit, project.board, :compact)
  var steps = listed(sheet, "Cuts").map(line => "cut {line}")
  for line in listed(sheet, "Jumpers") { steps.push("jumper {line.replace(" to ", " ")}") }
  for line in listed(sheet, "Parts") {
    (title, some(legs)) = line.cut_text(": ") else panic("it has no legs")
    part = project.circuit.parts.first_where(
      each_part => title == "{each_part.name} {each_part.shape.name()}"
    ) else panic("no such part")
    places = legs.split_text(", ").map(leg => leg.cut_text(" at "))
    expect places.map(place => Text(place.0)) == part.leg_names
    steps.push("{part.name} {places.map(place => place.1 else panic("no hole")).join(" ")}")
  }

  expect contents(build(project.circuit, steps.join("\n"))) == contents(project.board)
}

test "the sheet counts one strip in the singular, and lists ten cuts to a line" {
  first_ten = "A1 A2 A3 A4 A5 A6 A7 A8 A9 A10"
  project = example("board 12 1 / header1 P", "P A12 / cut {first_ten} A11")
  sheet = to_text(project.circuit, project.board, :large)
  expect sheet.starts_with("Finished. The board has 1 strip of 12 holes.\n")
  expect listed(sheet, "Cuts") == [first_ten, "A11"]
}

test "a board with a part under a chip can be finished" {
  project = example(
    "board 4 2 / part U dip4 / part R1 resistor / net A U.1 R1.1 / net B U.2 R1.2",
    "U A1 B1 B4 A4 / R1 A2 B2 / cut A3 B3",
  )
  expect to_text(project.circuit, project.board, :large).starts_with("Finished.")
}

test "the last leg of a long net has to be connected too" {
  ground = List.filled_by(12, i => "J.{i + 1}").join(" ")
  parsed = circuit.parse("board 12 2\npart J header12\npart P header1\nnet GND {ground} P.1")
  sheet = to_text(parsed, build(parsed, "J A1 A2 A3 A4 A5 A6 A7 A8 A9 A10 A11 A12\nP B1"), :large)
  expect sheet.starts_with("NOT FINISHED.")
  expect listed(sheet, "Problems") == ["GND is missing from J.1 at A1 to P.1 at B1"]
}

test "the sheet lists every problem" (seed: u64) {
  project = random_project(seed, 14, 8)
  (parsed, board) = (project.circuit, project.board)
  (found, lines) =
    (report.check(parsed, board), listed(to_text(parsed, board, :compact), "Problems"))
  for number, part in parsed.parts {
    expect lines.has("{part.name} isn't placed") == not board.pieces.has(:part(number))
  }

  expect lines.filter(line => not line.ends_with("isn't placed"))
    == found.joins.map(join => wording.join(parsed, join))
      + found.gaps.map(gap => wording.gap(parsed, gap))
}
