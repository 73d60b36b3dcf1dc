// A board with its comments, and their text, which has a line for each part, jumper and cut. Parts
// go by name, so a layout still loads after the circuit has gained parts or connections.
import ./board { Board, Piece }
import ./circuit { Circuit }
import ./comments { Comment, Subject, are_kept, jumper_between, pushed, released }
import ./hole { Hole }
import ./lines { Line }
import ./push { Push, can_be_made, is_pushed }

// The comments are in the order loaded. Few changes touch them, so undo's layouts share them.
pub data Layout { board: Board, comments: Frozen<List<Comment>> = Frozen.of([]) }

// Returns the layout after a change by hand, which leaves each comment with its part or its holes.
pub fn Layout.with_board(self, take board: Board) -> Layout {
  Layout { comments: released(@comments, board), board }
}

// Returns the layout after a push, which takes the comments along.
pub fn Layout.after_push(self, circuit: Circuit, push: Push) -> Layout {
  claim succeeds == can_be_made(circuit, @board, push)
  claim if succeeds { is_after_push(result, self, push) }

  board = push.apply(circuit, @board)
  moved = Frozen.of(pushed(@comments.value, push, @board, board))
  Layout { comments: released(moved, board), board }
}

pub spec fn is_after_push(after: Layout, before: Layout, push: Push) -> Bool {
  is_pushed(after.board, before.board, push)
    and are_kept(after.comments.value, before.comments.value, push, before.board, after.board)
}

pub fn names(holes: [Hole]) -> Text { holes.map(at => at.text()).join(" ") }

// A comment ends its subject's line, or waits at the top.
pub fn to_text(circuit: Circuit, layout: Layout) -> Text {
  plain = plain_lines(circuit, layout.board)
  var text = "", endings = Map<Subject, List<Text>>()
  for comment in layout.comments.value {
    if comment.subject_on(layout.board) is some(subject) {
      endings.get_or_insert(subject, []).push(comment.text)
    } else {
      text.add("{comment.text}\n")
    }
  }

  for subject, line in plain {
    match endings.get(subject) {
      // A cut can be listed more than once, with a comment each time.
      some(own) => for ending in own { text.add("{line} {ending}\n") }
      none => text.add("{line}\n")
    }
  }

  text
}

// Returns the board's lines in the order that they're written.
fn plain_lines(circuit: Circuit, board: Board) -> Map<Subject, Text> {
  var plain = Map<Subject, Text>()
  for number, part in circuit.parts {
    if board.pieces.get(:part(number)) is some(holes) {
      plain[:part(number)] = "place {part.name} {names(holes)}"
    }
  }

  for ends in board.jumpers() { plain[jumper_between(ends)] = "jumper {names(ends)}" }
  for at in board.sorted_cuts() { plain[:cut(at)] = "cut {at}" }
  plain
}

pub fn parse(circuit: Circuit, text: Str) -> Layout {
  all_lines = lines.split(text)
  for line in all_lines { line.check_printable() }

  var numbers = Map<Text, Size>()
  for number, part in circuit.parts { numbers[part.name] = number }

  var built = Board.new(circuit.columns, circuit.rows), comments = List<Comment>()
  for line in all_lines {
    subject = read_line(circuit, numbers, line, edit built) catch board.Refusal(reason) {
      fail line.mistake(reason.text())
    }

    if line.comment is some(comment) { comments.push(Comment.new(comment, subject)) }
  }

  Layout { board: built, comments: Frozen.of(comments) }
}

// Returns what the line put on the board.
fn read_line(
  circuit: Circuit,
  numbers: Map<Text, Size>,
  line: Line,
  edit board: Board,
) -> Subject? {
  match line.words {
    [] => none
    ["place", name, ..] => {
      number = numbers.get(name) else fail line.mistake("the circuit has no part {name}")
      piece = Piece.part(number)
      if board.pieces.has(piece) { fail line.mistake("{name} is already placed") }
      holes = line.words[2..].map(word => read_hole(line, word))
      shape = circuit.parts[number].shape
      if not shape.allows(holes) {
        fail line.mistake("these holes don't suit {name}, a {shape.name()}")
      }

      board.place(piece, holes)
      Subject.part(number)
    }
    ["jumper", from, to] => {
      ends = [read_hole(line, from), read_hole(line, to)]
      board.place(board.new_jumper(), ends)
      jumper_between(ends)
    }
    ["cut", name] => {
      at = read_hole(line, name)
      board.cut(at)
      Subject.cut(at)
    }
    else => fail line.mistake("write: place PART HOLE..., jumper HOLE HOLE, or cut HOLE")
  }
}

fn read_hole(line: Line, word: Str) -> Hole {
  hole.parse(word) else fail line.mistake("{word} isn't a hole, such as C12")
}
