// Pushes all that's in some of the columns one hole along the strips.
import ./board { Board }
import ./circuit { Circuit }
import ./hole { Hole }

pub type Step = Int where -1 <= it <= 1

// Takes the columns from `first` to `last`, and adds `step` to each. They're the top view's.
pub data Push { first: Int, last: Int, step: Step }

pub table Kind | noun: Str {
  leg          | "leg"
  end          | "jumper's end"
  cut          | "cut"
}

pub data Thing { kind: Kind, at: Hole }

pub type Refusal = nothing | rigid(part: Text) | off_board(Thing) | blocked(Thing, by: Thing)

pub Refusal is Shown {
  fn text(self) -> Text {
    match self {
      :nothing => "There's nothing to push"
      :rigid(name) => "Only some of {name}'s legs would move, and it can't be stretched"
      :off_board(thing) => "The {thing.kind.noun} at {thing.at} would leave the board"
      :blocked(thing, other) =>
        "The {thing.kind.noun} at {thing.at} would land on the {other.kind.noun} at {other.at}"
    }
  }
}

fn Push.takes(self, at: Hole) -> Bool { @first <= at.column <= @last }

fn Push.target(self, at: Hole) -> Hole {
  if @takes(at) { Hole { ..at, column: at.column + @step } } else { at }
}

// Returns the board as it is after the push. It's built afresh, so that nothing is in the way of a
// thing only because it hasn't moved yet.
pub fn Push.apply(self, circuit: Circuit, board: Board) -> Board {
  if @refusal(circuit, board) is some(reason) { fail reason }
  var next = Board.new(board.columns, board.rows)
  for at in board.cuts { next.cut(@target(at)) }
  for piece, holes in board.pieces { next.place(piece, holes.map(at => @target(at))) }
  next
}

fn Push.refusal(self, circuit: Circuit, board: Board) -> Refusal? {
  taken = (board.occupants.keys() + board.cuts.keys()).filter(at => @takes(at))
  if taken.is_empty() { return :nothing }
  for number, part in circuit.parts {
    holes = board.pieces.get(:part(number)) else continue
    is_split = holes.any(at => @takes(at)) and not holes.all(at => @takes(at))
    if is_split and part.shape is not :leaded(_) { return :rigid(part.name) }
  }

  stuck = try taken.filter(at => @is_stuck(board, at)).min_by(at => at.reading_order())
  to = @target(stuck)
  if not board.contains(to) { return :off_board(thing_at(board, stuck)) }
  :blocked(thing_at(board, stuck), thing_at(board, to))
}

// A cut may land on another, and then they're one.
fn Push.is_stuck(self, board: Board, at: Hole) -> Bool {
  to = @target(at)
  if not board.contains(to) { return true }
  if @takes(to) { return false }
  board.occupants.has(to) or (board.cuts.has(to) and not board.cuts.has(at))
}

// The hole isn't empty.
fn thing_at(board: Board, at: Hole) -> Thing {
  leg = board.occupants.get(at) else return Thing { kind: :cut, at }
  Thing { kind: if leg.piece is :jumper(_) { :end } else { :leg }, at }
}
