import ./circuit
import ./helpers { build }
import ./keys

const parts = "board 6 5\npart R1 resistor\npart U1 dip4\npart Q1 transistor\nnet A R1.1 U1.1 Q1.3\nnet B R1.2 U1.3"

fn editor_with(layout: Str) -> Editor {
  parsed = circuit.parse(parts)
  Editor.new(parsed, build(parsed, layout), :large)
}

// Here a space stands for Enter, and ! for Esc.
fn Editor.press(edit self, typed: Str) {
  for char in typed.chars {
    @run(keys.command(if char == '!' { :escape } else { :char(char) }) else panic("not a key"))
  }
}

// Returns whether typing these keys turns one layout into the other.
fn turns(before: Str, typed: Str, after: Str) -> Bool {
  var editor = editor_with(before)
  editor.press(typed)
  editor.hand is none and editor.board.value == editor_with(after).board.value
}

test "a new part goes where the cursor is" {
  expect turns("", "nl ", "R1 A2 E2")
  expect turns("", "jnn ", "U1 B1 C1 C4 B4")
}

test "a part is moved and turned by any of its legs" {
  expect turns("R1 A1 E1", "J l ", "R1 A2 E2")
  expect turns("R1 A1 E1", "J r ", "R1 E5 E1")
  expect turns("U1 A1 B1 B4 A4", " rl ", "U1 A2 A1 D1 D2")
}

test "Esc leaves a part where it was" { expect turns("R1 A1 E1", " lr!", "R1 A1 E1") }

test "d takes a part off the board, and u puts it back" {
  expect turns("R1 A1 E1", each("d", " ld"), "")
  expect turns("R1 A1 E1", "du", "R1 A1 E1")
}

test "other changes wait until the hand is empty" {
  var editor = editor_with("R1 A1 E1")
  editor.press(" l")
  editor.press(each("x", "u", "U", "n"))
  expect editor.notice == Objection.hand_is_full.message
}

test "whatever is typed, a refused command changes nothing and undo leads back" (
  commands: List<Command>,
) {
  start = editor_with("R1 A1 E1\nU1 A2 B2 B5 A5\ncut A3")
  var editor = copy start
  for command in commands {
    before = copy editor
    editor.run(command)
    if not editor.notice.is_empty() { expect editor.board.value == before.board.value }
    expect editor.board.contains(editor.cursor)
    if editor.hand is some(hand) { expect hand.held.holes[hand.index] == editor.cursor }
  }

  editor.run(:cancel)
  for _ in commands { editor.run(:undo) }
  expect editor.board.value == start.board.value
}
