// Loads made-up layouts that have comments, changes their boards, and reads what each save writes.
import io
import random { Rng }
import system { FakeDisk }
import ./board { Board }
import ./editing { command_for, load_editor, press, saved_lines, saved_text }
import ./editor { Editor, Way }
import ./files
import ./helpers { plain_text }
import ./hole { Hole }
import ./layout
import ./projects { random_project }

with Fs, Disk, FileInfo, FileControl = FakeDisk.new()

// There are few of these, so a file often has the same one twice.
const remarks: List<Text> = [
  "#", "# red wire", "#tight", "## CS# is # 2", "#  two\tgaps  ", "# 10 kΩ ±5%", "# cut A1",
  "# \x1b[2J",
]

// A comment, and the words before it on its line, if there are any.
data Remark { text: Text, after: Text }

// Returns a layout with these lines in any order, and the comments that it was given.
fn written_by_hand(edit rng: Rng, plain: Str) -> (Text, List<Remark>) {
  var lines = plain.lines() + ["", "", ""], text = "", given = List<Remark>()

  // Only a cut may be listed twice.
  lines += lines.filter(line => line.starts_with("cut") and rng.chance(0.2))
  rng.shuffle(edit lines)
  if rng.chance(0.2) { text.add("\u{feff}") }
  for line in lines {
    text.add(line)
    if rng.chance(0.7) {
      remark = remarks[rng.below(remarks.size)]
      if not line.is_empty() or rng.chance(0.5) { text.add([" ", "\t", "   "][rng.below(3)]) }
      text.add(remark)
      given.push(Remark { text: remark, after: line })
    }

    text.add(["\n", "\r\n", "\r"][rng.below(3)])
  }

  if rng.chance(0.5) { text = Text(text.trim_suffix("\n").trim_suffix("\r")) }
  (text, given)
}

// Removes, moves or turns round some of the pieces, and mends or makes some cuts.
fn changed(edit rng: Rng, board: Board) -> Board {
  var next = copy board
  for piece, holes in board.pieces {
    match rng.below(5) {
      0 => next.remove(piece)
      1 => next.place(piece, holes.map(at => at.plus(Hole { column: 1, row: 0 }))) catch _ {}
      2 => next.place(piece, holes.reversed()) catch _ {}
      else => {}
    }
  }

  for at in board.cuts {
    if rng.chance(0.3) { next.mend(at) }
  }

  next.cut(Hole { column: rng.below(board.columns), row: rng.below(board.rows) }) catch _ {}
  next
}

fn are_about_the_same(line: Str, other: Str) -> Bool {
  (words, others) = (line.words().list(), other.words().list())
  if line.starts_with("place") {
    words.first_items(2) == others.first_items(2)
  } else {
    words.sorted() == others.sorted()
  }
}

fn has_line(plain: Str, about: Str) -> Bool {
  plain.lines().any(line => are_about_the_same(line, about))
}

// A slow, plain model of where the comments go among a board's lines.
fn with_remarks(plain: Str, given: [Remark]) -> Text {
  var text = ""
  for remark in given {
    if not has_line(plain, remark.after) { text.add("{remark.text}\n") }
  }

  for line in plain.lines() {
    own = given.filter(remark => are_about_the_same(line, remark.after))
    if own.is_empty() { text.add("{line}\n") }
    for remark in own { text.add("{line} {remark.text}\n") }
  }

  text
}

test "each save has every comment once, word for word and in its place" (seed: u64) {
  project = random_project(seed, 8, 6)
  circuit = project.circuit
  var rng = random.new(seed)
  (text, given) = written_by_hand(edit rng, plain_text(circuit, project.board))
  io.save("plan", text)
  var file = files.load_layout("plan", circuit)
  loaded = copy file.saved.board

  // Each board is made from the loaded one, so what one save lacks comes back in another.
  for _ in 0..5 {
    board = changed(edit rng, loaded)
    if board == loaded { continue }
    file.save("plan", circuit, Frozen.of(file.saved.with_board(board)))
    saved = io.read_text("plan")
    found = saved.lines().filter_map(line => Text(line[try line.find('#')..]))
    expect found.sorted() == given.map(remark => remark.text).sorted()
    expect saved == with_remarks(plain_text(circuit, board), given)
  }
}

// Has cuts, and jumpers from the first strip to the last, so close together that a push often takes
// one into another's holes. The comments are numbered in the order loaded.
fn crowded_editor(edit rng: Rng) -> Editor {
  var lines: List<Text> = ["", "place P B2"]
  for column in 3..8 {
    if rng.chance(0.6) {
      lines.push(["jumper A{column} C{column}", "jumper C{column} A{column}"][rng.below(2)])
    }

    for _ in 0..rng.below(3) { lines.push("cut B{column}") }
  }

  rng.shuffle(edit lines)
  for i, edit line in lines {
    if rng.chance(0.8) { line.add(" # {i.zero_pad(2)}") }
  }

  load_editor("board 9 3 / header1 P", lines.join("\n"))
}

// Reads such a layout's comments, in the order loaded.
fn remarks_in(saved: Str) -> List<Remark> {
  found = saved.lines().filter_map(line => {
    at = try line.find('#')
    Remark { text: line[at..], after: line[..at].trim() }
  })

  found.sorted_by(remark => remark.text)
}

// A slow, plain model of what a push from the cursor makes of a line.
fn pushed_line(line: Str, editor: Editor, way: Way) -> Text {
  toward_right = if editor.side is :top { 1 } else { -1 }
  words = line.words().map(word => {
    at = hole.parse(word) else return Text(word)
    if (at.column - editor.cursor.column) * toward_right < 0 { return Text(word) }
    "{Hole { ..at, column: at.column + if way is :right { toward_right } else { -toward_right } }}"
  })

  words.join(" ")
}

// These move about, push, cut, and remove, lay, move or stretch a jumper. A space is Enter.
const edits: List<Text> = [
  "h", "l", "h", "l", "f", ">", "<", ">", "<", "Kjx", "Kjx", "Kd", "KwJw", "K l ", "Jeh ", "u", "U",
]

test "whatever came before, a push never changes what a comment is about" (seed: u64) {
  var rng = random.new(seed)
  var editor = crowded_editor(edit rng)
  var history: List<Text> = [saved_text(editor)], position = 0
  for _ in 0..80 {
    for key in edits[rng.below(edits.size)].chars {
      before = copy editor
      command = command_for(key)
      editor.run(command)
      saved = saved_text(editor)
      if editor.layout.board == before.layout.board {
        expect saved == history[position]
        continue
      }

      if command is :undo | :redo {
        position += if command is :undo { -1 } else { 1 }
        expect saved == history[position]
        continue
      }

      (had, plain) =
        (remarks_in(history[position]), plain_text(editor.circuit.value, editor.layout.board))
      if command is :push(way) {
        moved =
          had.map(remark => Remark { ..remark, after: pushed_line(remark.after, before, way) })
        expect saved == with_remarks(plain, moved)
      } else {
        // By hand, only what's new on the board gains a comment, and only what's gone loses one.
        was = plain_text(before.circuit.value, before.layout.board)
        for i, remark in remarks_in(saved) {
          expect are_about_the_same(remark.after, had[i].after)
            or not (has_line(was, remark.after) or has_line(plain, had[i].after))
        }
      }

      // The next run can load it, with every comment.
      loaded = layout.parse(editor.circuit.value, saved)
      expect loaded.comments.value.map(comment => comment.text).sorted()
        == had.map(remark => remark.text)
      position += 1
      history = history[..position] + [saved]
    }

    editor.run(:cancel)
  }
}

// Returns what's saved after these keys, with a slash between lines.
fn saved_after(lines: Str, typed: Str) -> Text {
  var editor = load_editor("board 6 3 / header1 P", lines)
  press(edit editor, typed)
  saved_lines(editor)
}

test "a move by hand leaves a comment with the holes that it was pushed to" {
  expect saved_after("jumper A1 C1 # red", "> l ") == "# red / jumper A3 C3"
  expect saved_after("jumper A1 C1 # red", "> l  h ") == "jumper A2 C2 # red"
  expect saved_after("cut A1 # screw", ">xhx") == "# screw / cut A1"
  expect saved_after("cut A1 # screw", ">xx") == "cut A2 # screw"
}

test "a waiting comment still goes to what's put in its holes by hand, after a push has passed" {
  cuts = "cut A1 # one / cut A2 # two"
  expect saved_after(cuts, "lxh>>") == "# two / cut A3 # one"
  expect saved_after(cuts, "lxh>>hx") == "cut A2 # two / cut A3 # one"
  expect saved_after("cut A1 / cut A2 # two", "lxh>xx") == "cut A2 # two"
  expect saved_after("jumper A1 C1 # red / jumper A2 C2 # blue", "ldh>>hwJw")
    == "jumper A2 C2 # blue / jumper A3 C3 # red"
}

test "of two comments that wait for one jumper, it gets the one that was there last" {
  jumpers =
    each("jumper A1 C1 # red / jumper A2 C2 # blue", "jumper A2 C2 # blue / jumper A1 C1 # red")
  expect saved_after(jumpers, "ldh>") == "# blue / jumper A2 C2 # red"
  expect saved_after(jumpers, "ldh>{each("dwJw", " l  h ")}") == "# blue / jumper A2 C2 # red"
}

test "once a third jumper has been pushed through, a jumper gets the comment loaded first" {
  (green, red, blue) = ("jumper A1 C1 # green", "jumper A2 C2 # red", "jumper A3 C3 # blue")
  (in_order, opposite) = ("{green} / {red} / {blue}", "{blue} / {red} / {green}")

  // Blue and then red are taken out of column 3, and green is pushed through it.
  (pushes, new_jumper) = ("lldhh>ldh>>", "hwjjw")
  expect saved_after(in_order, pushes) == "# red / # blue / jumper A4 C4 # green"
  expect saved_after(in_order, "{pushes}{new_jumper}")
    == "# blue / jumper A3 C3 # red / jumper A4 C4 # green"
  expect saved_after(opposite, "{pushes}{new_jumper}")
    == "# red / jumper A3 C3 # blue / jumper A4 C4 # green"
}
