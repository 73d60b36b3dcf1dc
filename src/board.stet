// What's on the board. Only this module can change it, and it refuses any change that would put
// two legs in a hole or a leg on a cut.
import ./hole { Hole, Length }

// A part is known by its position in the circuit. A jumper is a piece with two legs.
pub type Piece = part(Size) | jumper(Size)

pub data Leg { piece: Piece, index: Size }

pub type Refusal = off_board(Hole) | taken(Hole) | cut(Hole)

pub Refusal is Shown {
  fn text(self) -> Text {
    match self {
      :off_board(at) => if at.column < 0 or at.row < 0 {
        "A leg is off the board"
      } else {
        "{at} is off the board"
      }
      :taken(at) => "{at} already holds a leg"
      :cut(at) => "The strip is cut at {at}"
    }
  }
}

// `pieces` has the hole of each leg, and `occupants` is the same, looked up by hole.
pub type Board {
  pub readonly columns: Length,
  pub readonly rows: Length,
  pub readonly pieces: Map<Piece, List<Hole>> = Map(),
  pub readonly occupants: Map<Hole, Leg> = Map(),
  pub readonly cuts: Set<Hole> = Set(),
}
  // No hole holds two legs.
  claim every piece, holes in @pieces {
    every other, other_holes in @pieces {
      every i in 0..holes.size {
        every j in 0..other_holes.size { holes[i] != other_holes[j] or (piece == other and i == j) }
      }
    }
  }
  // Every leg is on the board, and none sits on a cut.
  claim every _, holes in @pieces {
    every at in holes {
      0 <= at.column < @columns and 0 <= at.row < @rows and not @cuts.has(at)
    }
  }
  claim every at in @cuts { 0 <= at.column < @columns and 0 <= at.row < @rows }
  // The two maps agree.
  claim every piece, holes in @pieces {
    every index, at in holes { @occupants.get(at) == Leg { piece, index } }
  }
  claim every at, leg in @occupants {
    @pieces.get(leg.piece) is some(holes) and holes.get(leg.index) == at
  }
  claim every method { @columns == old @columns and @rows == old @rows }

pub fn Board.new(columns: Length, rows: Length) -> Board { Board { columns, rows } }

pub fn Board.contains(self, at: Hole) -> Bool { 0 <= at.column < @columns and 0 <= at.row < @rows }

pub fn Board.has_copper(self, at: Hole) -> Bool {
  claim result == (0 <= at.column < @columns and 0 <= at.row < @rows and not @cuts.has(at))

  @contains(at) and not @cuts.has(at)
}

// Says why a leg of this piece can't go in a hole. A piece is never in its own way.
pub fn Board.obstacle(self, piece: Piece, at: Hole) -> Refusal? {
  if not @contains(at) { return :off_board(at) }
  if @cuts.has(at) { return :cut(at) }
  if @occupants.get(at) is some(leg) and leg.piece != piece { return :taken(at) }
  none
}

pub spec fn fits(board: Board, piece: Piece, holes: [Hole]) -> Bool {
  every i, at in holes {
    board.has_copper(at)
      and (if board.occupants.get(at) is some(leg) { leg.piece == piece })
      and every j in 0..i { holes[j] != at }
  }
}

pub fn Board.refusal(self, piece: Piece, holes: [Hole]) -> Refusal? {
  claim (result is none) == fits(self, piece, holes)

  var used = Set<Hole>()
  for i, at in holes {
    invariant fits(self, piece, holes[..i])
    invariant every other: Hole { used.has(other) == holes[..i].has(other) }

    if @obstacle(piece, at) is some(reason) { return reason }
    if used.has(at) { return :taken(at) }
    used.add(at)
  }

  none
}

// Puts a piece's legs in these holes, and takes them out of any that they were in.
pub fn Board.place(edit self, piece: Piece, holes: [Hole]) {
  claim succeeds == fits(old self, piece, holes)
  claim if succeeds { @pieces.get(piece) == holes } else { identical(self, old self) }
  claim every other: Piece {
    other == piece or @pieces.get(other) == (old @pieces).get(other)
  }

  claim identical(@cuts, old @cuts)

  if @refusal(piece, holes) is some(reason) { fail reason }
  @remove(piece)
  occupy(edit @occupants, piece, holes)
  @pieces[piece] = copy holes
}

fn occupy(edit occupants: Map<Hole, Leg>, piece: Piece, holes: [Hole]) {
  proved require every i in 0..holes.size {
    every j in 0..i { holes[j] != holes[i] }
  }

  claim every index, at in holes { occupants.get(at) == Leg { piece, index } }
  claim every at: Hole {
    holes.has(at) or occupants.get(at) == (old occupants).get(at)
  }

  for index, at in holes { occupants[at] = Leg { piece, index } }
}

pub fn Board.remove(edit self, piece: Piece) {
  claim not @pieces.has(piece)
  claim every other: Piece {
    other == piece or @pieces.get(other) == (old @pieces).get(other)
  }

  claim identical(@cuts, old @cuts)

  holes = @pieces.swap_remove(piece) else return
  vacate(edit @occupants, holes)
}

fn vacate(edit occupants: Map<Hole, Leg>, holes: [Hole]) {
  claim every at: Hole {
    occupants.get(at) == if holes.has(at) { none } else { (old occupants).get(at) }
  }

  for at in holes { _ = occupants.swap_remove(at) }
}

// Removes the copper around a hole, which breaks its strip in two.
pub fn Board.cut(edit self, at: Hole) {
  claim succeeds == ((old self).contains(at) and not (old @occupants).has(at))
  claim if succeeds { @cuts.has(at) } else { identical(self, old self) }
  claim every other: Hole { other == at or @cuts.has(other) == (old @cuts).has(other) }
  claim identical(@pieces, old @pieces)

  if not @contains(at) { fail Refusal.off_board(at) }
  if @occupants.has(at) { fail Refusal.taken(at) }
  @cuts.add(at)
}

// Returns a copy with these holes cut too.
pub fn Board.with_cuts(self, holes: [Hole]) -> Board {
  proved require every at in holes { @contains(at) and not @occupants.has(at) }
  claim identical(result.pieces, @pieces)
  claim every at: Hole { result.cuts.has(at) == (@cuts.has(at) or holes.has(at)) }

  var next = copy self
  for at in holes {
    next.cut(at) catch _ { panic("only an empty hole can be cut") }
  }

  next
}

pub fn Board.mend(edit self, at: Hole) {
  claim not @cuts.has(at)
  claim every other: Hole { other == at or @cuts.has(other) == (old @cuts).has(other) }
  claim identical(@pieces, old @pieces)

  _ = @cuts.swap_remove(at)
}

// Returns a jumper that isn't on the board.
pub fn Board.new_jumper(self) -> Piece {
  claim result is :jumper(_) and not @pieces.has(result)

  var number = @pieces.size
  while @pieces.has(:jumper(number)) { number += 1 }
  :jumper(number)
}

// Returns each jumper's two ends, in the reading order of its first.
pub fn Board.jumpers(self) -> List<List<Hole>> {
  ends = @pieces.filter_map((piece, holes) => if piece is :jumper(_) { copy holes } else { none })
  ends.sorted_by(holes => holes[0].reading_order())
}

pub fn Board.sorted_cuts(self) -> List<Hole> { @cuts.keys().sorted_by(at => at.reading_order()) }
