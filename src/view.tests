// A Session runs the view with no terminal.
import random
import ./drawing { Zoom }
import ./editing { editor_of, saved_lines }
import ./helpers
import ./picture
import ./projects { example, random_project, unwired_project }
import ./screens { Glyph, Pane, board_pane, frame_of, words }
import ./suggest

const lamp = "board 8 5\npart D1 led red\npart J1 header2\nnet A D1.A J1.1\nnet K D1.K J1.2\n"

fn frame_after(text: Str, typed: Str, size: (Int, Int) = (80, 24)) -> Frame {
  var editor = editor_of(example(text, ""))
  frame_of(edit editor, typed, size)
}

fn screen_after(typed: Str) -> Text { frame_after(lamp, typed).text() }

fn under_cursor(frame: Frame) -> Char {
  (column, row) = frame.cursor else panic("the cursor is hidden")
  frame.text().lines()[row].char_list()[column]
}

test "x cuts a strip, and mends it again" {
  expect screen_after("jlx").contains("B ══o══ X ══o═══o═══o═══o═══o═══o══ B")
  expect screen_after("jlxx") == screen_after("jl")
}

test "f shows the board from behind" {
  screen = screen_after("jlxf")
  expect screen.contains("Soldering side") and screen.contains("8   7   6   5   4   3   2   1")
  expect screen.contains("B ══o═══o═══o═══o═══o═══o══ X ══o══ B")
}

test "the arrows follow the screen on the soldering side" {
  expect screen_after("f\x1b[D\x1b[D\x1b[B").contains("\nB3")
}

test "u undoes, and U redoes until there's a new change" {
  expect screen_after("xlxu") == screen_after("xl")
  expect screen_after("xlxuuUU") == screen_after("xlx")
  expect screen_after("xuxU").contains("nothing to redo")
  expect screen_after("u").contains("nothing to undo")
}

test "a large board scrolls to keep the cursor's hole in view" {
  moves = each("", "LLJ", "LLLLLLLLLLLLLJJJJJJJJJ")
  view = each("", "f", "z", "fz")
  expect under_cursor(frame_after("board 60 40\npart D1 led", "{moves}x{view}")) == 'X'
}

test "any size of terminal can be drawn on" {
  _ = frame_after(lamp, "LJx", (each(0, 1, 26, 40), each(0, 1, 5)))
}

test "n takes the parts in turn, and Enter puts one down" {
  expect screen_after("n").contains("Holding D1.A (A)")
  expect screen_after("nn").contains("Holding J1.1 (A)")
  expect screen_after("nnn").contains("Holding D1.A (A)")
  screen = screen_after("n\rj")
  expect screen.contains("Parts 1/2")
    and screen.contains("✓ D1 red")
    and screen.contains("B1  D1.K (K)")
  expect screen_after("n\rlln\rn").contains("Every part is on the board")
}

test "a part that doesn't fit stays in hand, and the screen says why" {
  expect screen_after("n\rjn").contains("It doesn't fit: B1 already holds a leg")
  screen = screen_after("jxkn\r")
  expect screen.contains("The strip is cut at B1") and screen.contains("Holding D1.A")
  expect screen_after("n\rx").contains("A1 already holds a leg")
}

test "a jumper is drawn as it's stretched" {
  screen = screen_after("wll")
  expect screen.contains("A ══◆───────◆═══o") and screen.contains("A3  Stretching a jumper's end")
}

test "missing connections are listed, and follow the part in hand" {
  screen = screen_after("n\rnllljj")
  expect screen.contains("2 missing") and screen.contains("D1.A to J1.1") and screen.contains("·")
  expect not screen_after("n\rnlll").contains("missing")
}

test "the ends of a missing connection are marked until it's made" {
  var editor = editor_of(example(helpers.pair, "P A2 / Q A4 / cut A3"), :compact)
  for (typed, symbol) in [("", '◎'), ("llx", '●'), ("u", '◎')] {
    frame = frame_of(edit editor, typed)
    pane = board_pane(frame)
    for at in helpers.holes("A2 A4") {
      (x, y) = pane.holes(:compact, is_flipped: false)[at]
      expect pane.lines[y][x].symbol == symbol
    }

    expect frame.text().contains("Finished!") == (symbol == '●')
  }
}

test "the help explains ◎, and fits on the screen" {
  screen = screen_after("?")
  expect screen.contains("◎ leg at one end of a missing connection")
  expect screen.contains("Press any key to go back.")
}

test "the board is finished once the last part is put down, until something spoils it" {
  expect screen_after("n\rnlll").contains("Not finished")
  expect screen_after("n\rnlll\r").contains("Finished!")
  expect screen_after("n\rnlll\rhx").contains("Not finished")
  expect screen_after("n\rnlll\rhxu").contains("Finished!")
}

test "an accidental join is drawn along its copper" {
  screen = screen_after("n\rjlllln\r")
  expect screen.contains("1 accidental join") and screen.contains("B ══◎K━━o━━━o━━━o━━━◎1══o")
}

test "a leg's name doesn't hide the join to the leg beside it" {
  named = "board 8 5\npart J1 header2\nlegs J1 VCC GND\npart D1 led"
  expect frame_after(named, "n\rln\rd").text().contains("●VCC")
  strips = frame_after(named, "n\rln\r").text().lines().filter(line => line.contains("●"))
  expect strips.size == 2 and strips.all(line => line.contains("━"))
}

test "t goes through the joins and then the missing connections" {
  expect screen_after("n\rjlllln\rt").contains("J1.1 (A) is joined to D1.K (K) by B5-B1")
  expect screen_after("n\rjlllln\rtt").contains("A is missing from D1.A at A1 to J1.1 at B5")
  expect screen_after("n\rjlllln\rtttt") == screen_after("n\rjlllln\rt")
  expect screen_after("n\rllwjwt").contains("by A1-A3, jumper, B3-B1")
  expect screen_after("t").contains("no accidental joins")
}

test "s marks the suggested cuts, or says why there are none" {
  screen = screen_after("n\rjlllln\rs")
  expect screen.contains("B ══◎K━━o━━━?━━━o━━━◎1") and screen.contains("1 cut suggested")
  expect screen_after("s").contains("no accidental join")
  expect screen_after("lnr\rs").contains("No cut can help")
}

test "? lists the keys, and the next key only closes the list" {
  expect screen_after("?").contains("stretch the leg under the cursor")
  expect screen_after("?x") == screen_after("")
}

test "the title says how far the board goes" {
  expect screen_after("").contains("Top view, A1 to E8")
}

// Moves the cursor of a new editor.
fn Editor.go_to(edit self, at: Hole) {
  for _ in 0..at.column { @run(:step(:right)) }
  for _ in 0..at.row { @run(:step(:down)) }
}

// Reads the holes that show this symbol, in reading order.
fn marked_holes(pane: Pane, editor: Editor, symbol: Char) -> List<Hole> {
  pane.holes(editor.zoom, is_flipped: editor.side is :solder)
    .filter_map((at, (x, y)) => if pane.lines[y][x].symbol == symbol { at } else { none })
    .sorted_by(at => at.reading_order())
}

// Each hole on the screen has what the board has in the hole that the rulers name.
fn expect_true_rulers(edit editor: Editor, size: (Int, Int)) {
  pane = board_pane(frame_of(edit editor, "", size))
  shown = pane.holes(editor.zoom, is_flipped: editor.side is :solder)
  expect shown.get(editor.cursor) == pane.cursor
  for at, (x, y) in shown {
    expect editor.layout.board.contains(at)
    helpers.expect_true_symbol(
      pane.lines[y][x].symbol,
      at,
      editor.layout.board,
      editor.report.value,
    )
  }
}

// A crowded board that's too large for the screen, and a screen with room for a number or two.
type WideColumn = Int where 0 <= it < 32
type WideRow = Int where 0 <= it < 28
type Width = Int where 48 <= it <= 80
type Height = Int where 10 <= it <= 24

fn scrolled(seed: u64, zoom: Zoom, column: WideColumn, row: WideRow) -> Editor {
  project = random_project(seed, 32, 28)
  var editor = editor_of(project, zoom)
  editor.go_to(Hole { column, row })
  editor
}

test "the rulers of a scrolled board name its holes, from either side" (
  seed: u64,
  zoom: Zoom,
  cursor: (WideColumn, WideRow),
  size: (Width, Height),
) {
  var editor = scrolled(seed, zoom, cursor.0, cursor.1)
  expect_true_rulers(edit editor, size)
  editor.run(:flip)
  expect_true_rulers(edit editor, size)
}

// A piece that's held over one of them doesn't fit, and is drawn on top.
test "the ends of just the listed connections are marked, wherever a piece is held" (
  seed: u64,
  zoom: Zoom,
  is_flipped: Bool,
) {
  project = random_project(seed, 8, 6)
  var editor = editor_of(project, zoom), rng = random.new(seed)
  editor.go_to(rng.choice(project.board.occupants.keys()) else return)
  editor.run(:grab)
  if is_flipped { editor.run(:flip) }
  for _ in 0..20 {
    key = rng.choice("hjklhjklre".char_list()) else panic("no keys")
    pane = board_pane(frame_of(edit editor, "{key}"))
    marked = marked_holes(pane, editor, '◎')
    expect Set.of(marked) == Set.of(editor.report.gaps.flat_map(gap => [gap.from.at, gap.to.at]))
  }
}

test "the rulers can be read where their names grow longer, and at the far corner" {
  var editor = editor_of(example("board 1000 1000 / part D1 led", ""), each(Zoom.all))
  editor.go_to(helpers.at(each("Z10", "ZZ100", "ALL1000")))
  editor.run(:cut)
  expect_true_rulers(edit editor, (80, 24))
  editor.run(:flip)
  expect_true_rulers(edit editor, (80, 24))
}

fn in_a_mirror(line: [Glyph]) -> List<Glyph> {
  line.reversed().map(glyph => match glyph.symbol {
    '\u{2571}' => Glyph { ..glyph, symbol: '\u{2572}' }
    '\u{2572}' => Glyph { ..glyph, symbol: '\u{2571}' }
    else => glyph
  })
}

// Words read forward on both sides, so only the cells that they cover are compared. An X in a
// cut's color isn't part of a word.
fn without_words(line: [Glyph]) -> List<Glyph> {
  line.map(glyph => {
    is_word =
      glyph.symbol is '0'..='9' | 'A'..='Z' | '+' | '-' and glyph.style != render.style(:cut)
    if is_word { Glyph { ..glyph, symbol: '#' } } else { glyph }
  })
}

table Doing  | keys: Str {
  nothing    | ""
  tracing    | "t"
  suggesting | "s"
  planning   | "c"
  holding    | "nr"
  jumping    | "wlljjj"
}

test "the two sides of a scrolled board are mirror images, in every cell and color" (
  seed: u64,
  zoom: Zoom,
  cursor: (WideColumn, WideRow),
  size: (Width, Height),
  doing: Doing,
) {
  var editor = scrolled(seed, zoom, cursor.0, cursor.1)

  // The notice is cleared by f, and a long one leaves less room for the board.
  top = board_pane(frame_of(edit editor, "{doing.keys}ff", size))
  behind = board_pane(frame_of(edit editor, "f", size))

  // The picture is at the left of its panel, with four cells for a strip's name on either side.
  strip_names = words(top.lines[zoom.down], glyph => glyph.symbol != ' ')
  width = strip_names[strip_names.size - 1].x + 3
  expect behind.cursor == (width - 1 - top.cursor.0, top.cursor.1)
  expect behind.lines.size == top.lines.size
  for y, line in top.lines {
    expect without_words(behind.lines[y][..width]) == in_a_mirror(without_words(line[..width]))
    expect (line[width..] + behind.lines[y][width..]).all(glyph => glyph.symbol == ' ')
  }
}

// Returns the holes of a route such as "A1-A3, jumper, B3-B1".
fn holes_on(route: Str) -> List<Hole> {
  var path = List<Hole>()
  for stretch in route.split_text(", jumper, ") {
    [from, to] = stretch.split('-').map(name => helpers.at(name)) else panic("not a stretch")
    expect from.row == to.row
    across = to.column - from.column
    for i in 0..=across.abs() {
      path.push(Hole { ..from, column: from.column + i * across.sign() })
    }
  }

  path
}

test "t picks out the join that its words describe, for each join in turn" (seed: u64) {
  project = random_project(seed, 10, 6)
  var editor = editor_of(project)
  for join in copy editor.report.joins {
    pane = board_pane(frame_of(edit editor, "t"))
    (from, to) = (project.circuit.pin_name(join.from.pin), project.circuit.pin_name(join.to.pin))
    (legs, some(route)) = editor.notice.cut_text(" by ") else panic("it has no route")
    expect legs.starts_with("{from} (") and legs.contains(" is joined to {to} (")
    path = holes_on(route)
    expect path == join.path and path.has(editor.cursor)

    // A leg or a name may be drawn over a hole of the path.
    shown = pane.holes(:large, is_flipped: false)
    for at, (x, y) in shown {
      glyph = pane.lines[y][x]
      if glyph.symbol == 'o' {
        expect (glyph.style == render.style(:traced)) == path.has(at)
      }
    }
  }

  // No join is picked out for a missing connection.
  for gap in copy editor.report.gaps {
    pane = board_pane(frame_of(edit editor, "t"))
    expect editor.cursor == gap.from.at and editor.notice.ends_with(" at {gap.to.at}")
    expect pane.lines.all(line => line.all(glyph => glyph.style != render.style(:traced)))
  }
}

test "a makes every cut that s marks, and nothing else, in one step" (seed: u64) {
  project = random_project(seed, 10, 8)
  var editor = editor_of(project)
  pane = board_pane(frame_of(edit editor, "s"))
  marked = marked_holes(pane, editor, '?')
  expect marked == suggest.cuts(project.circuit, project.board)

  _ = frame_of(edit editor, "a")
  expect editor.layout.board.cuts == project.board.cuts.union(Set.of(marked))
  expect editor.layout.board.pieces == project.board.pieces
  _ = frame_of(edit editor, "u")
  expect editor.layout.board == project.board
}

fn example_screen(circuit_lines: Str, pieces: Str, typed: Str) -> Text {
  var editor = editor_of(example(circuit_lines, pieces))
  frame_of(edit editor, typed).text()
}

test "a planned jumper is drawn between two ◇, and its legs are still loose" {
  screen = example_screen("board 5 3 / header1 P Q / net N P.1 Q.1", "P A2 / Q C2", "c")
  expect screen.contains("A ══◇═══◎1══o") and screen.contains("C ══◇═══◎1══o")
  expect screen.contains("B ══│═══o") and screen.contains("\nA1  empty")
  expect screen.contains("Not finished") and screen.contains("1 missing")
}

test "a planned jumper shows along a strip that's traced, and so does the trace" {
  screen = example_screen("board 9 1 / header1 P Q R / net N P.1 R.1", "P A1 / Q A5 / R A9", "c")
  expect screen.contains("A ══●1━━◇─━─?───────●1──────?─━─◇━━━●1═ A")
}

test "the hint counts the plan's cuts and jumpers, and the problems that they'd leave" {
  (circuit_lines, pieces, expected) = each(
    (
      "board 5 3 / header1 P Q / net N P.1 Q.1",
      "P A2 / Q C2",
      "0 cuts and 1 jumper would finish the board",
    ),
    (
      "board 4 3 / header1 P Q R / net N P.1 R.1",
      "P A1 / Q A4 / R C1",
      "1 cut and 1 jumper would finish the board",
    ),
    (
      "board 6 3 / part U dip4 / net M U.2 U.4",
      "U A2 B2 B5 A5",
      "2 cuts and 2 jumpers would finish the board",
    ),
    (
      "board 3 1 / header1 P Q / part R1 resistor",
      "P A1 / Q A3",
      "1 cut and 0 jumpers would leave 1 problem",
    ),
    (
      "board 4 4 / header1 P Q R S T / net N P.1 R.1 S.1",
      "P A1 / Q A2 / R B1 / S C1",
      "0 cuts and 1 jumper would leave 3 problems",
    ),
  )
  expect example_screen(circuit_lines, pieces, "c").lines()[23].trim_end()
    == "{expected}  a accept all  Esc dismiss"
}

test "a plan that can't finish the board still makes the cut that helps" {
  parts = "board 5 3 / header1 P Q / part J header4"
  var editor = editor_of(example(parts, "J A1 A2 A3 A4 / P C1 / Q C5"))
  expect frame_of(edit editor, "c").text().contains("\n1 cut and 0 jumpers would leave 3 problems")
  _ = frame_of(edit editor, "a")
  expect saved_lines(editor) == "place P C1 / place Q C5 / place J A1 A2 A3 A4 / cut C3"
}

test "the help explains c and ◇ within 80 by 24, and leaves the plan on show" {
  (nets, pieces) = ("board 5 3 / header1 P Q / net N P.1 Q.1", "P A2 / Q C2")
  help = example_screen(nets, pieces, "c?")
  expect help.contains("c, a          plan cuts and jumpers, accept them all")
  expect help.contains("◇ planned jumper's end") and help.contains("arrows, hjkl")
  last = help.lines().find_where(line => line.contains("Press any key")) else panic("it's cut off")
  expect help.lines()[last + 1].contains("╰{"─".repeat(60)}╯")
  expect example_screen(nets, pieces, "c?x") == example_screen(nets, pieces, "c")
}

test "the help explains > and <, and its whole border is within 80 by 24" {
  help = screen_after("?")
  expect help.contains("│ >, <          push right or left, from this column on")
  expect help.contains("Keys") and help.contains("╰{"─".repeat(60)}╯")
}

test "a push takes the plan off the screen" {
  screen = example_screen("board 5 3 / header1 P Q / net N P.1 Q.1", "P A2 / Q C2", "c>")
  expect screen.contains("A ══o═══o═══◎1") and not screen.contains("◇")
}

test "a makes just the cuts and jumpers that c marks, in one step, and the plan hides nothing" (
  seed: u64,
  zoom: Zoom,
  is_flipped: Bool,
) {
  project = unwired_project(seed, 10, 8)
  board = project.board
  var editor = editor_of(project, zoom)
  pane = board_pane(frame_of(edit editor, if is_flipped { "fc" } else { "c" }))
  (cuts, ends) = (marked_holes(pane, editor, '?'), marked_holes(pane, editor, '◇'))
  if (cuts + ends).min_by(at => at.reading_order()) is some(first) { expect editor.cursor == first }
  for at, (x, y) in pane.holes(zoom, is_flipped) {
    glyph = pane.lines[y][x]
    helpers.expect_true_symbol(glyph.symbol, at, board, editor.report.value)
    if glyph.symbol is '?' | '◇' { expect glyph.style == render.style(:suggested) }
  }

  _ = frame_of(edit editor, "a")
  expect editor.layout.board.cuts == board.cuts.union(Set.of(cuts))
  expect board.pieces.all((piece, legs) => editor.layout.board.pieces.get(piece) == legs)
  added = editor.layout.board.jumpers().filter(jumper => not board.occupants.has(jumper[0]))
  expect added.flat_map(jumper => jumper).sorted_by(at => at.reading_order()) == ends
  _ = frame_of(edit editor, "u")
  expect editor.layout.board == board
}

test "the screen counts the problems, and names the leg under the cursor" (seed: u64) {
  project = random_project(seed, 10, 6)
  var editor = editor_of(project)
  part = project.circuit.parts[0]
  legs = project.board.pieces.get(:part(0)) else return
  editor.go_to(legs[legs.size - 1])
  screen = frame_of(edit editor, "", (80, 40)).text()
  expect screen.contains("\n{editor.cursor}  P0.{part.leg_names[legs.size - 1]} (")

  (joins, gaps) = (editor.report.joins.size, editor.report.gaps.size)
  expect screen.contains("│{joins} accidental join") == (joins > 0)
  expect screen.contains("│{gaps} missing") == (gaps > 0)
}

test "a piece in hand turns red where it doesn't fit" {
  (typed, ink) = each(("jxkln", picture.Ink.held), ("jxkn", picture.Ink.refused))
  pane = board_pane(frame_after(lamp, typed))
  expect pane.lines[pane.cursor.1][pane.cursor.0] == Glyph { symbol: '●', style: render.style(ink) }
}

test "each key that moves goes its own way, by one hole or five" {
  (typed, name) = each(
    ("h", "K10"),
    ("\x1b[D", "K10"),
    ("l", "K12"),
    ("\x1b[C", "K12"),
    ("k", "J11"),
    ("\x1b[A", "J11"),
    ("j", "L11"),
    ("\x1b[B", "L11"),
    ("H", "K6"),
    ("L", "K16"),
    ("K", "F11"),
    ("J", "P11"),
  )
  expect frame_after("board 30 30\npart D1 led", "LLJJ{typed}").text().contains("\n{name}  empty")
}

test "Tab, Space, Delete and Backspace do what n, Enter and d do" {
  expect screen_after("\t ") == screen_after("n\r")
  expect screen_after("n\r{each("\x1b[3~", "\x7f", "d")}") == screen_after("")
}

test "z zooms out, and back in" {
  expect screen_after("z").contains("A ══o═o═o═o═o═o═o═o══ A")
  expect screen_after("zz") == screen_after("")
}
