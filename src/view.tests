// A Session runs the view with no terminal.
import ./board { Board }
import ./circuit

const lamp = "board 8 5\npart D1 led red\npart J1 header2\nnet A D1.A J1.1\nnet K D1.K J1.2\n"

fn frame_after(text: Str, typed: Str, size: (Int, Int) = (80, 24)) -> Frame {
  parsed = circuit.parse(text)
  var editor = Editor.new(parsed, Board.new(parsed.columns, parsed.rows), :large)
  var session = ui.Session.new(size)
  session.send_keys(typed, uses_alt: false)
  session.render((edit provider) => with ui.View = edit provider { _ = show(edit editor) })
}

fn screen_after(typed: Str) -> Text { frame_after(lamp, typed).text() }

fn under_cursor(frame: Frame) -> Char {
  (column, row) = frame.cursor else panic("the cursor is hidden")
  frame.text().lines()[row].char_list()[column]
}

test "x cuts a strip, and mends it again" {
  expect screen_after("jlx").contains("B ══o══ X ══o═══o═══o═══o═══o═══o══ B")
  expect screen_after("jlxx") == screen_after("jl")
}

test "f shows the board from behind" {
  screen = screen_after("jlxf")
  expect screen.contains("Soldering side") and screen.contains("8   7   6   5   4   3   2   1")
  expect screen.contains("B ══o═══o═══o═══o═══o═══o══ X ══o══ B")
}

test "the arrows follow the screen on the soldering side" {
  expect screen_after("f\x1b[D\x1b[D\x1b[B").contains("\nB3")
}

test "u undoes, and U redoes until there's a new change" {
  expect screen_after("xlxu") == screen_after("xl")
  expect screen_after("xlxuuUU") == screen_after("xlx")
  expect screen_after("xuxU").contains("nothing to redo")
  expect screen_after("u").contains("nothing to undo")
}

test "a large board scrolls to keep the cursor's hole in view" {
  moves = each("", "LLJ", "LLLLLLLLLLLLLJJJJJJJJJ")
  view = each("", "f", "z", "fz")
  expect under_cursor(frame_after("board 60 40\npart D1 led", "{moves}x{view}")) == 'X'
}

test "any size of terminal can be drawn on" {
  _ = frame_after(lamp, "LJx", (each(0, 1, 26, 40), each(0, 1, 5)))
}

test "n takes the parts in turn, and Enter puts one down" {
  expect screen_after("n").contains("Holding D1.A (A)")
  expect screen_after("nn").contains("Holding J1.1 (A)")
  expect screen_after("nnn").contains("Holding D1.A (A)")
  screen = screen_after("n\rj")
  expect screen.contains("Parts 1/2")
    and screen.contains("✓ D1 red")
    and screen.contains("B1  D1.K (K)")
  expect screen_after("n\rlln\rn").contains("Every part is on the board")
}

test "a part that doesn't fit stays in hand, and the screen says why" {
  expect screen_after("n\rjn").contains("It doesn't fit: B1 already holds a leg")
  screen = screen_after("jxkn\r")
  expect screen.contains("The strip is cut at B1") and screen.contains("Holding D1.A")
  expect screen_after("n\rx").contains("A1 already holds a leg")
}

test "a jumper is drawn as it's stretched" {
  screen = screen_after("wll")
  expect screen.contains("A ══◆───────◆═══o") and screen.contains("A3  Stretching a jumper's end")
}

test "missing connections are listed, and follow the part in hand" {
  screen = screen_after("n\rnllljj")
  expect screen.contains("2 missing") and screen.contains("D1.A to J1.1") and screen.contains("·")
  expect not screen_after("n\rnlll").contains("missing")
}

test "the board is finished once the last part is put down, until something spoils it" {
  expect screen_after("n\rnlll").contains("Not finished")
  expect screen_after("n\rnlll\r").contains("Finished!")
  expect screen_after("n\rnlll\rhx").contains("Not finished")
  expect screen_after("n\rnlll\rhxu").contains("Finished!")
}

test "an accidental join is drawn along its copper" {
  screen = screen_after("n\rjlllln\r")
  expect screen.contains("1 accidental join") and screen.contains("B ══●K━━o━━━o━━━o━━━●1══o")
}

test "t goes through the joins and then the missing connections" {
  expect screen_after("n\rjlllln\rt").contains("J1.1 (A) is joined to D1.K (K) by B5-B1")
  expect screen_after("n\rjlllln\rtt").contains("A is missing from D1.A at A1 to J1.1 at B5")
  expect screen_after("n\rjlllln\rtttt") == screen_after("n\rjlllln\rt")
  expect screen_after("n\rllwjwt").contains("by A1-A3, jumper, B3-B1")
  expect screen_after("t").contains("no accidental joins")
}

test "s marks the suggested cuts, or says why there are none" {
  screen = screen_after("n\rjlllln\rs")
  expect screen.contains("B ══●K━━o━━━?━━━o━━━●1") and screen.contains("1 cut suggested")
  expect screen_after("s").contains("no accidental join")
  expect screen_after("lnr\rs").contains("No cut can help")
}

test "? lists the keys, and the next key only closes the list" {
  expect screen_after("?").contains("stretch the leg under the cursor")
  expect screen_after("?x") == screen_after("")
}

test "the title says how far the board goes" {
  expect screen_after("").contains("Top view, A1 to E8")
}
