import random
import ./editing { editor_of, press, saved_lines, saved_text }
import ./helpers { at, contents }
import ./layout
import ./suggest
import ./projects { example, random_project }

const parts = "board 6 5\npart R1 resistor\npart U1 dip4\npart Q1 transistor\nnet A R1.1 U1.1 Q1.3\nnet B R1.2 U1.3"

fn example_editor(circuit_lines: Str, pieces: Str) -> Editor {
  editor_of(example(circuit_lines, pieces))
}

fn editor_with(pieces: Str) -> Editor { example_editor(parts, pieces) }

// Returns whether typing these keys turns one layout into the other.
fn turns(before: Str, typed: Str, after: Str) -> Bool {
  var editor = editor_with(before)
  press(edit editor, typed)
  editor.hand is none and contents(editor.layout.board) == contents(editor_with(after).layout.board)
}

test "a new part goes where the cursor is" {
  expect turns("", "nl ", "R1 A2 E2")
  expect turns("", "jnn ", "U1 B1 C1 C4 B4")
}

test "a part is moved and turned by any of its legs" {
  expect turns("R1 A1 E1", "J l ", "R1 A2 E2")
  expect turns("R1 A1 E1", "J r ", "R1 E5 E1")
  expect turns("U1 A1 B1 B4 A4", " rl ", "U1 A2 A1 D1 D2")
}

test "e moves one leg alone" {
  expect turns("R1 A1 E1", "Jekkl ", "R1 A1 C2")
  expect turns("Q1 A1 B1 C1", "jell ", "Q1 A1 B3 C1")
}

test "a new part can be shortened before it's put down" { expect turns("", "nejjje ", "R1 D1 E1") }

test "a chip can't be stretched" {
  var editor = editor_with("U1 A1 B1 B4 A4")
  press(edit editor, each("e", " e"))
  expect editor.notice == Objection.rigid.message and not (editor.hand?.is_stretching else false)
}

test "w lays a jumper, which can be stretched, moved and removed" {
  expect turns("", each("wjjw", "wjj "), "jumper A1 C1")
  expect turns("jumper A1 C1", "ell ", "jumper A3 C1")
  expect turns("jumper A1 C1", " l ", "jumper A2 C2")
  expect turns("jumper A1 C1\njumper A2 C2", "dllwjw", "jumper A2 C2\njumper A3 B3")
}

test "a jumper's ends need two free holes" {
  expect turns(
    "R1 A1 E1\ncut A2",
    each("w", "lw", "llww!", "llwhw!", "llwhhw!"),
    "R1 A1 E1\ncut A2",
  )
}

test "Esc leaves a part where it was" { expect turns("R1 A1 E1", " lr!", "R1 A1 E1") }

test "d takes a part off the board, and u puts it back" {
  expect turns("R1 A1 E1", each("d", " ld"), "")
  expect turns("R1 A1 E1", "du", "R1 A1 E1")
}

test "suggested cuts are made all at once, one at a time or not at all" {
  chip = "U1 A1 B1 B4 A4"
  expect turns(chip, "sa", "{chip}\ncut A2 B2")
  expect turns(chip, "sx", "{chip}\ncut A2")
  expect turns(chip, "slxa", "{chip}\ncut A3 B2")
  expect turns(chip, each("s", "a", "s!a", "sau"), chip)
}

test "a makes all the cuts under a 40-pin chip" {
  var editor = example_editor("board 7 20 / part U1 widedip40", "")
  press(edit editor, "n sa")
  expect editor.layout.board.sorted_cuts() == List.filled_by(20, row => Hole { column: 3, row })
  expect editor.is_finished()
}

// Returns the lines that a save would have, apart from the parts'.
fn Editor.wiring(self) -> Text {
  saved_text(self).lines().filter(line => not line.starts_with("place")).join(" / ")
}

test "c changes nothing until a accepts its plan, and then there's nothing to wire" {
  var editor = example_editor("board 5 3 / header1 P Q / net N P.1 Q.1", "P A2 / Q C2")
  press(edit editor, "jlc")
  expect editor.cursor == at("A1") and editor.wiring() == "" and not editor.is_finished()
  press(edit editor, "a")
  expect editor.wiring() == "jumper A1 C1" and editor.is_finished() and editor.proposal is none
  press(edit editor, "c")
  expect editor.notice == "There's nothing to wire"
}

fn Editor.without_plan(self) -> Editor {
  Editor { ..self, proposal: if @proposal is some(:plan(_)) { none } else { @proposal } }
}

test "looking around keeps the plan, and any other command drops it and acts as usual" {
  var editor = example_editor("board 4 3 / header1 P Q R / net N P.1 R.1", "P A1 / Q A4 / R C1")
  press(edit editor, "c{each("", "h", "l")}")
  var without = editor.without_plan()
  key = each("hjklHJKLtfzc nrew!dxsuU<>".char_list())
  press(edit editor, "{key}")
  press(edit without, "{key}")
  expect (editor.proposal is some(:plan(_))) == "hjklHJKLtfzc".char_list().has(key)
  expect editor.without_plan() == without.without_plan()
}

test "suggested cuts stay through a look or an x, and t's place through a look, s or c" {
  var editor = editor_with("U1 A1 B1 B4 A4")
  press(edit editor, "ts{each("", "h")}")
  key = each("hjklHJKLtfzsc nrew!dxauU<>".char_list())
  press(edit editor, "{key}")
  expect (editor.proposal is some(:suggestion(_))) == "hjklHJKLtfzsx".char_list().has(key)
  expect (editor.problem is not none) == "hjklHJKLtfzsc".char_list().has(key)
}

test "a plan that's been dropped can't be accepted" {
  (typed, expected) = each(("c!a", ""), ("cxa", "cut A1"), ("csa", ""), ("cua", ""))
  var editor = example_editor("board 5 3 / header1 P Q / net N P.1 Q.1", "P A2 / Q C2")
  press(edit editor, typed)
  expect editor.wiring() == expected
}

test "c and s replace each other, and one undo takes back a whole plan" {
  var editor = example_editor("board 4 3 / header1 P Q R / net N P.1 R.1", "P A1 / Q A4 / R C1")
  both = "jumper A2 C2 / cut A3"
  for (typed, expected) in [("csa", "cut A2"), ("usca", both), ("u", ""), ("U", both)] {
    press(edit editor, typed)
    expect editor.wiring() == expected
  }
}

test "c says when there's no room to help, or a part to put down first" {
  var editor =
    example_editor("board 4 4 / header1 P Q R S T / net N P.1 R.1 S.1", "P A1 / Q A2 / R B1 / S C1")
  press(edit editor, "cac")
  expect editor.wiring() == "jumper B2 C2" and editor.proposal is none
  expect editor.notice == "There's no room for a cut or a jumper that would help"
  press(edit editor, "nc")
  expect editor.notice == "Put this down first, with Enter or Esc"
}

test "a part that isn't placed is nothing to wire" {
  var editor = example_editor("board 5 3 / header1 P Q / net N P.1 Q.1", "P A2")
  press(edit editor, "c")
  expect editor.notice == "There's nothing to wire"
}

test "> makes the room that c needs" {
  var editor =
    example_editor("board 6 3 / header1 P Q R / net N P.1 R.1", "P A1 / Q A3 / R C1 / cut A2")
  press(edit editor, "c")
  expect editor.notice == Objection.no_room_to_wire.message
  press(edit editor, "l>")
  expect saved_lines(editor) == "place P A1 / place Q A4 / place R C1 / cut A3"
  expect editor.cursor == at("A3")
  press(edit editor, "c")
  expect editor.proposal is some(:plan(shown)) and shown.outcome is :finished
  press(edit editor, "a")
  expect editor.wiring() == "jumper A2 C2 / cut A3"
}

fn two_resistors() -> Editor {
  example_editor(
    "board 6 5 / part R1 resistor / part R2 resistor",
    "R1 A1 A4 / R2 B4 E4 / jumper C2 D5",
  )
}

test "< takes up what > made, and each push is one undo" {
  var editor = two_resistors()
  (first, pushed) = (saved_lines(editor), "place R1 A1 A5 / place R2 B5 E5 / jumper C2 D6")
  for (typed, expected, cursor) in [
    ("ll>", pushed[..], "A4"),
    ("<", first[..], "A3"),
    ("u", pushed[..], "A3"),
    ("u", first[..], "A3"),
  ] {
    press(edit editor, typed)
    expect saved_lines(editor) == expected and editor.cursor == at(cursor)
  }
}

// Types a key that's refused, which changes nothing but the notice.
fn Editor.expect_refusal(self, key: Str, notice: Str) {
  var after = copy self
  press(edit after, key)
  expect after == Editor { ..self, notice }
}

test "a push that would take an end or a cut off the board is refused" {
  var editor = two_resistors()
  press(edit editor, "ll>")
  editor.expect_refusal(">", "The jumper's end at D6 would leave the board")
  example_editor("board 6 3 / header1 P", "P A2 / cut B6")
    .expect_refusal(">", "The cut at B6 would leave the board")
}

test "a header and a chip are pushed whole, and the cursor stops at the edge" {
  var editor =
    example_editor("board 8 2 / part J header3 / part U dip4", "J A1 A2 A3 / U A4 B4 B7 A7")
  editor.expect_refusal("<", "The leg at A1 would leave the board")
  press(edit editor, ">")
  expect saved_lines(editor) == "place J A2 A3 A4 / place U A5 B5 B8 A8"
  press(edit editor, "h<")
  expect saved_lines(editor) == "place J A1 A2 A3 / place U A4 B4 B7 A7"
    and editor.cursor == at("A1")
  press(edit editor, "llll")
  editor.expect_refusal(
    each(">", "<"),
    "Only some of U's legs would move, and it can't be stretched",
  )
}

test "a push follows the screen on the soldering side" {
  var editor = example_editor("board 6 3 / header1 P Q", "P A2 / Q B5")
  press(edit editor, "llf>")
  expect saved_lines(editor) == "place P A1 / place Q B5" and editor.cursor == at("A2")
  press(edit editor, "<")
  expect saved_lines(editor) == "place P A2 / place Q B5" and editor.cursor == at("A3")
}

test "a push needs something to push and an empty hand, and it drops a plan" {
  var editor = example_editor("board 5 3 / header1 P Q / net N P.1 Q.1", "P A2 / Q C2")
  press(edit editor, "ll")
  for key in [">", "<"] { editor.expect_refusal(key, "There's nothing to push") }
  press(edit editor, "><u")
  expect editor.notice == "There's nothing to undo"
  press(edit editor, "h ")
  editor.expect_refusal(">", "Put this down first, with Enter or Esc")
  press(edit editor, "!c>")
  expect saved_lines(editor) == "place P A3 / place Q C3" and editor.proposal is none
  press(edit editor, "a")
  expect saved_lines(editor) == "place P A3 / place Q C3"
}

test "a push drops the suggested cuts" {
  var editor = example_editor("board 6 1 / header1 P Q", "P A1 / Q A5")
  press(edit editor, "s{each(">", "<")}")
  expect editor.notice.is_empty() and editor.proposal is none
}

test "cutting, pushing, proposing, undoing and taking another piece need an empty hand" {
  var editor = editor_with("R1 A1 E1")
  press(edit editor, " l")
  press(edit editor, each("x", "u", "U", "n", "w", "s", "c", ">", "<"))
  expect editor.notice == Objection.hand_is_full.message
}

test "whatever is typed, a refused command changes nothing and undo leads back" (
  commands: List<Command>,
) {
  start = editor_with("R1 A1 E1\nU1 A2 B2 B5 A5\ncut A3")
  var editor = copy start
  for command in commands {
    before = copy editor
    editor.run(command)
    if not editor.notice.is_empty() { expect editor.layout.board == before.layout.board }
    if editor.hand is none {
      expect editor.report.value == report.check(editor.circuit.value, editor.layout.board)
    }

    expect editor.layout.board.contains(editor.cursor)
    if editor.hand is some(hand) { expect hand.held.holes[hand.index] == editor.cursor }
  }

  // Whatever can be made can be saved and loaded.
  saved = saved_text(editor)
  expect contents(layout.parse(editor.circuit.value, saved).board) == contents(editor.layout.board)

  editor.run(:cancel)
  for _ in commands { editor.run(:undo) }
  expect editor.layout.board == start.layout.board
}

// A seed gives longer runs than a generated list does, in which parts get carried and put down.
test "the problems are those of the board with the piece in hand, and undo retraces each step" (
  seed: u64,
) {
  project = random_project(seed, 10, 6)
  var editor = editor_of(project), rng = random.new(seed)
  var history: List<Board> = [project.board], position = 0
  for _ in 0..60 {
    key = rng.choice("hjklhjklHJKL    nrew!dxxscatuuUf<>".char_list()) else panic("no keys")
    press(edit editor, "{key}")
    if key == 'u' and editor.hand is none {
      position = max(position - 1, 0)
    } else if key == 'U' and editor.hand is none {
      position = min(position + 1, history.size - 1)
    } else if editor.layout.board != history[position] {
      position += 1
      history = history[..position] + [editor.layout.board]
    }

    expect editor.layout.board == history[position]
    var expected = copy editor.layout.board
    if editor.hand is some(hand) {
      expected.remove(hand.held.piece)
      expected.place(hand.held.piece, hand.held.holes) catch _ {}
    }

    expect editor.report.value == report.check(project.circuit, expected)
    match editor.proposal {
      some(:suggestion(cuts)) => expect cuts == suggest.cuts(project.circuit, expected)
      some(:plan(shown)) => expect shown.value == plan.make(project.circuit, expected)
      none => {}
    }
  }

  expect contents(layout.parse(project.circuit, saved_text(editor)).board)
    == contents(editor.layout.board)
}
