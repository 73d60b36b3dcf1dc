// Picking pieces up, moving them and putting them down. The board doesn't change until a piece is
// put down, so canceling only has to empty the hand.
part of editor

// The leg numbered `index` is under the cursor. While it's being stretched, it moves alone.
pub data Hand { held: Held, index: Size, is_stretching: Bool = false }

pub fn Hand.leg(self) -> Leg { Leg { piece: @held.piece, index: @index } }

fn Hand.shifted(self, step: Hole) -> Hand {
  var moved = copy self
  for index, edit at in moved.held.holes {
    if index == @index or not @is_stretching { at = at.plus(step) }
  }

  moved
}

// Returns the parts that aren't on the board, in the order that they'll be taken. The one in hand
// is first.
pub fn Editor.waiting_parts(self) -> List<Size> {
  unplaced = verdict.unplaced_parts(@circuit.value, @layout.board)
  start = if @hand?.held.piece is some(:part(number)) { number } else { 0 }
  passed = unplaced.partition_point(number => number < start)
  unplaced[passed..] + unplaced[..passed]
}

fn Editor.take_next_part(edit self) {
  waiting = @waiting_parts()
  first = waiting.first() else fail Objection.all_placed

  // A new part can be swapped for another, but any other piece has to be put down.
  if @hand is some(hand) and hand.held.piece != :part(first) { fail Objection.hand_is_full }
  number = if @hand is none { first } else { waiting[1 % waiting.size] }
  holes = @circuit.parts[number].shape.footprint().map(offset => @cursor.plus(offset))
  @hold(Hand { held: Held { piece: :part(number), holes }, index: 0 })
}

fn Editor.leg_at_cursor(self) -> Leg {
  @layout.board.occupants.get(@cursor) else fail Objection.no_leg
}

fn Editor.piece_at_cursor(self) -> Piece {
  if @hand is some(hand) { hand.held.piece } else { @leg_at_cursor().piece }
}

fn Editor.hand_at_cursor(self) -> Hand {
  leg = @leg_at_cursor()
  Hand { held: Held { piece: leg.piece, holes: @layout.board.pieces[leg.piece] }, index: leg.index }
}

fn Editor.put_down(edit self) {
  hand = @hand else fail Objection.hand_is_empty
  var next = copy @layout.board
  next.place(hand.held.piece, hand.held.holes)
  @commit(@layout.with_board(next))
}

// Turns the piece in hand around the cursor.
fn Editor.rotate(edit self) {
  var hand = @hand else fail Objection.hand_is_empty
  for edit at in hand.held.holes { at = @cursor.plus(at.minus(@cursor).turned()) }
  @hold(hand)
}

// Switches between moving the whole piece and moving only the leg under the cursor.
fn Editor.toggle_stretch(edit self) {
  if @piece_at_cursor() is :part(number) and not @circuit.parts[number].shape.can_stretch() {
    fail Objection.rigid
  }

  hand = @hand else @hand_at_cursor()
  @hold(Hand { ..hand, is_stretching: not hand.is_stretching })
}

// One end stays in the cursor's hole, and the other follows the cursor.
fn Editor.start_jumper(edit self) {
  @check_hand_is_empty()
  piece = @layout.board.new_jumper()
  if @layout.board.obstacle(piece, @cursor) is some(reason) { fail reason }
  @hold(Hand { held: Held { piece, holes: [@cursor, @cursor] }, index: 1, is_stretching: true })
}

// A part that's taken off the board goes back to the list.
fn Editor.delete(edit self) {
  var next = copy @layout.board
  next.remove(@piece_at_cursor())
  @commit(@layout.with_board(next))
}
