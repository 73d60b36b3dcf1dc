// Pushes all that's in some of the columns one hole along the strips.
import ./board { Board, Leg, fits }
import ./circuit { Circuit }
import ./copper { connected, leads, shares_jumper }
import ./hole { Hole }

part proofs/push

pub type Step = Int where -1 <= it <= 1

// Takes the columns from `first` to `last`, and adds `step` to each. They're the top view's.
pub data Push { first: Int, last: Int, step: Step }

pub table Kind | noun: Str {
  leg          | "leg"
  end          | "jumper's end"
  cut          | "cut"
}

pub data Thing { kind: Kind, at: Hole }

pub type Refusal = nothing | rigid(part: Text) | off_board(Thing) | blocked(Thing, by: Thing)

pub Refusal is Shown {
  fn text(self) -> Text {
    match self {
      :nothing => "There's nothing to push"
      :rigid(name) => "Only some of {name}'s legs would move, and it can't be stretched"
      :off_board(thing) => "The {thing.kind.noun} at {thing.at} would leave the board"
      :blocked(thing, other) =>
        "The {thing.kind.noun} at {thing.at} would land on the {other.kind.noun} at {other.at}"
    }
  }
}

spec fn is_taken(push: Push, at: Hole) -> Bool { push.first <= at.column <= push.last }

spec fn new_column(push: Push, at: Hole) -> Int {
  if is_taken(push, at) { at.column + push.step } else { at.column }
}

pub spec fn goes_to(push: Push, from: Hole, to: Hole) -> Bool {
  to.row == from.row and to.column == new_column(push, from)
}

pub spec fn go_to(push: Push, from: [Hole], to: [Hole]) -> Bool {
  to.size == from.size and every i in 0..from.size { goes_to(push, from[i], to[i]) }
}

spec fn has_cuts_pushed(after: Board, before: Board, push: Push) -> Bool {
  (every from in before.cuts {
    any to in after.cuts { goes_to(push, from, to) }
  })
    and every to in after.cuts {
      any from in before.cuts { goes_to(push, from, to) }
    }
}

// Each leg and cut is where the push sends it, and there are no others.
pub spec fn is_pushed(after: Board, before: Board, push: Push) -> Bool {
  after.columns == before.columns
    and after.rows == before.rows
    and has_cuts_pushed(after, before, push)
    and (every piece, _ in after.pieces { before.pieces.has(piece) })
    and every piece, holes in before.pieces {
      after.pieces.get(piece) is some(moved) and go_to(push, holes, moved)
    }
}

// Where the leg or the jumper's end that was in this hole is afterward.
spec fn follow(before: Board, after: Board, at: Hole) -> Hole {
  leg = before.occupants.get(at) else return at
  holes = after.pieces.get(leg.piece) else return at
  holes.get(leg.index) else at
}

// Any two legs or jumper's ends are connected afterward exactly when they were before.
pub spec fn connects_the_same(before: Board, after: Board) -> Bool {
  every a, _ in before.occupants {
    every b, _ in before.occupants {
      connected(before, a, b)
        == connected(after, follow(before, after, a), follow(before, after, b))
    }
  }
}

spec fn is_used(board: Board, at: Hole) -> Bool { board.occupants.has(at) or board.cuts.has(at) }

// Everything stays on the board, and each leg has its hole to itself.
spec fn has_room(board: Board, push: Push) -> Bool {
  every at: Hole {
    if is_used(board, at) {
      0 <= new_column(push, at) < board.columns and every other, _ in board.occupants {
        other == at or other.row != at.row or new_column(push, other) != new_column(push, at)
      }
    }
  }
}

// A chip or a header moves whole, or not at all.
spec fn keeps_shapes(circuit: Circuit, board: Board, push: Push) -> Bool {
  every number, part in circuit.parts {
    if part.shape is not :leaded(_) and board.pieces.get(:part(number)) is some(holes) {
      every a in holes {
        every b in holes { is_taken(push, a) == is_taken(push, b) }
      }
    }
  }
}

pub spec fn can_be_made(circuit: Circuit, board: Board, push: Push) -> Bool {
  (any at: Hole { is_used(board, at) and is_taken(push, at) })
    and has_room(board, push)
    and keeps_shapes(circuit, board, push)
}

fn Push.takes(self, at: Hole) -> Bool { @first <= at.column <= @last }

pub fn Push.target(self, at: Hole) -> Hole {
  if @takes(at) { Hole { ..at, column: at.column + @step } } else { at }
}

// Returns the board as it is after the push. It's built afresh, so that nothing is in the way of a
// thing only because it hasn't moved yet.
pub fn Push.apply(self, circuit: Circuit, board: Board) -> Board {
  claim succeeds == can_be_made(circuit, board, self)
  claim if succeeds { is_pushed(result, board, self) }

  if @refusal(circuit, board) is some(reason) { fail reason }
  var next = Board.new(board.columns, board.rows)
  for at in board.cuts {
    invariant next.pieces.is_empty()
    invariant every from in board.cuts { _rest.has(from) or next.cuts.has(@target(from)) }
    invariant every to in next.cuts {
      any from in board.cuts { goes_to(self, from, to) }
    }

    next.cut(@target(at))
  }

  for piece, holes in board.pieces {
    invariant has_cuts_pushed(next, board, self)
    invariant every done, _ in next.pieces { board.pieces.has(done) and not _rest.has(done) }
    invariant every done, legs in board.pieces {
      _rest.has(done) or (next.pieces.get(done) is some(moved) and go_to(self, legs, moved))
    }

    targets = holes.map(at => @target(at))
    prove go_to(self, holes, targets)
    prove every i, at in targets { not next.occupants.has(at) } by {
      if next.occupants.get(at) is some(leg) {
        prove board.pieces.get(leg.piece) is some(legs)
          and goes_to(self, legs[leg.index], at)
          and board.occupants.get(legs[leg.index]) == leg
        prove board.occupants.get(holes[i]) == Leg { piece, index: i }
      }
    }

    prove fits(next, piece, targets)
    next.place(piece, targets)
  }

  next
}

fn Push.refusal(self, circuit: Circuit, board: Board) -> Refusal? {
  claim (result is none) == can_be_made(circuit, board, self)

  taken = @taken_holes(board)
  if taken.is_empty() { return :nothing }
  if @split_part(circuit, board) is some(name) { return :rigid(name) }
  stuck = try @first_stuck(board, taken)
  to = @target(stuck)
  if not board.contains(to) { return :off_board(thing_at(board, stuck)) }
  :blocked(thing_at(board, stuck), thing_at(board, to))
}

fn Push.taken_holes(self, board: Board) -> List<Hole> {
  claim every at: Hole {
    result.has(at) == (is_used(board, at) and is_taken(self, at))
  }

  (board.occupants.keys() + board.cuts.keys()).filter(at => @takes(at))
}

// Returns the name of a chip or a header that would have only some of its legs moved.
fn Push.split_part(self, circuit: Circuit, board: Board) -> Text? {
  claim (result is none) == keeps_shapes(circuit, board, self)

  for number, part in circuit.parts {
    holes = board.pieces.get(:part(number)) else continue
    is_split = holes.any(at => @takes(at)) and not holes.all(at => @takes(at))
    if is_split and not part.shape.can_stretch() { return part.name }
  }

  none
}

fn Push.first_stuck(self, board: Board, taken: [Hole]) -> Hole? {
  proved require every at: Hole { taken.has(at) == (is_used(board, at) and is_taken(self, at)) }
  claim (result is none) == has_room(board, self)

  taken.filter(at => @is_stuck(board, at)).min_by(at => at.reading_order())
}

// A cut may land on another, and then they're one.
fn Push.is_stuck(self, board: Board, at: Hole) -> Bool {
  to = @target(at)
  if not board.contains(to) { return true }
  if @takes(to) { return false }
  board.occupants.has(to) or (board.cuts.has(to) and not board.cuts.has(at))
}

// The hole isn't empty.
fn thing_at(board: Board, at: Hole) -> Thing {
  leg = board.occupants.get(at) else return Thing { kind: :cut, at }
  Thing { kind: if leg.piece is :jumper(_) { :end } else { :leg }, at }
}
