// An editing session: the board, the cursor and what each command does. It knows nothing about
// keys or the terminal.
import ./board { Board, Leg, Piece }
import ./circuit { Circuit }
import ./drawing { Held, Side, Zoom }
import ./hole { Hole }
import ./layout { Layout, is_after_push }
import ./plan
import ./proposal { Proposal, is_for }
import ./push { Push, Step }
import ./report { Report }
import ./verdict
import ./wording

part editor_hand, editor_history, editor_problems, editor_proposal, editor_push

// As seen on the screen.
pub table Direction | right_by: Step | down_by: Int {
  left              | -1             | 0
  right             | 1              | 0
  up                | 0              | -1
  down              | 0              | 1
}

pub table Way | direction: Direction {
  left        | :left
  right       | :right
}

pub type Command =
  | step(Direction)
  | leap(Direction)
  | next_part
  | grab  // picks up a piece, or puts it down
  | rotate
  | stretch
  | jumper  // starts one, or finishes it
  | cancel
  | delete
  | cut
  | push(Way)
  | suggest_cuts
  | plan_wiring
  | accept  // takes the plan or the suggested cuts, whichever is on show
  | next_problem
  | undo
  | redo
  | flip
  | zoom

// What a command leaves on show, even if it's then refused.
table Role  | keeps_proposal: Bool | keeps_problem: Bool {
  looking   | true                 | true
  proposing | false                | true
  editing   | false                | false
}

table role(command: Command) -> Role {
  :step(_) or :leap(_) or :flip or :zoom or :next_problem => :looking
  :suggest_cuts or :plan_wiring => :proposing
  else                          => :editing
}

// Why a command does nothing just now.
table Objection   | message: Str {
  hand_is_full    | "Put this down first, with Enter or Esc"
  hand_is_empty   | "Pick up a part first"
  no_leg          | "There's no leg in this hole"
  rigid           | "The legs of a chip or a header can't be stretched"
  all_placed      | "Every part is on the board"
  no_problems     | "The parts on the board have no accidental joins or missing connections"
  no_joins        | "There's no accidental join to cut"
  no_room_to_cut  | "No cut can help: the legs are side by side, or a jumper leads straight to them"
  no_suggestions  | "Press s first, to see the suggested cuts"
  nothing_to_wire | "There's nothing to wire"
  no_room_to_wire | "There's no room for a cut or a jumper that would help"
  nothing_to_undo | "There's nothing to undo"
  nothing_to_redo | "There's nothing to redo"
}

const leap_length = 5

// The terminal library copies this for each key, so the large values are shared.
pub type Editor {
  pub readonly circuit: Frozen<Circuit>,
  pub readonly layout: Frozen<Layout>,
  // This is about the board as it would be if the piece in hand were put down.
  pub readonly report: Frozen<Report>,
  pub readonly cursor: Hole = Hole { column: 0, row: 0 },
  pub readonly side: Side = :top,
  pub readonly zoom: Zoom,
  pub readonly hand: Hand? = none,
  // The suggested cuts or the plan that's on show.
  pub readonly proposal: Proposal? = none,
  // The problem that was last visited, counting the joins and then the gaps.
  problem: Size? = none,
  // What the last command had to say.
  pub notice: Text = "",
  pub shows_help: Bool = false,
  undone: List<Frozen<Layout>> = [],
  earlier: List<Frozen<Layout>> = [],
}
  // Nothing that's shown is out of date.
  claim identical(@report.value, report_on(@circuit.value, @layout.board, @hand))
  claim @hand is not none or @report.is_finished == verdict.matches(@circuit.value, @layout.board)
  claim if @proposal is some(shown) {
    @hand is none and is_for(shown, @circuit.value, @layout.board)
  }

pub fn Editor.new(take circuit: Circuit, take layout: Frozen<Layout>, zoom: Zoom) -> Editor {
  claim identical(result.circuit.value, circuit) and identical(result.layout, layout)

  checked = Frozen.of(report_on(circuit, layout.board, none))
  Editor { circuit: Frozen.of(circuit), layout, report: checked, zoom }
}

pub fn Editor.run(edit self, command: Command) {
  claim identical(@circuit, old @circuit)

  // A refused command leaves the board and the hand as they were.
  claim if not Editor.apply returned _ { identical(@layout, old @layout) and @hand == old @hand }

  // All the cuts that were on show are made, and no others.
  claim if command is :accept and (old @proposal) is not some(:plan(_)) {
    has_more_cuts(@layout.board, (old @layout).board, (old @proposal)?.cuts() else [])
  }

  // So is all of a plan, which harms nothing, and finishes the board exactly when it said it would.
  claim if command is :accept and (old @proposal) is some(:plan(shown)) {
    plan.carries_out(@layout.board, (old @layout).board, shown.value)
      and plan.joins_no_nets(@circuit.value, (old @layout).board, @layout.board)
      and (shown.outcome is :finished) == verdict.matches(@circuit.value, @layout.board)
  }

  // Making a plan leaves the board alone.
  claim if command is :plan_wiring { identical(@layout, old @layout) }

  // A push moves all that it should, with the comments, or it can't be made and not even the cursor
  // moves.
  claim if command is :push(way) {
    if can_push(old self, way) {
      has_pushed(self, old self, way)
    } else {
      identical(@layout, old @layout) and @cursor == old @cursor
    }
  }

  // It never changes which legs are connected.
  claim if command is :push(way) and can_push(old self, way) {
    push.connects_the_same((old @layout).board, @layout.board)
  } by {
    if command is :push(way) and can_push(old self, way) {
      push.connections_are_kept((old @layout).board, @layout.board, (old self).push_at_cursor(way))
    }
  }

  // No board is lost: the one that a command changes is the next that undo brings back.
  claim command is :undo or can_undo_to(self, old self)

  claim if command is :undo and (old @hand) is none and (old @earlier).last() is some(previous) {
    identical(@layout, previous)
  }

  shown = @proposal
  if not role(command).keeps_proposal { @proposal = none }
  if not role(command).keeps_problem { @problem = none }
  @notice = ""
  @apply(command, shown) catch e {
    @notice = match e {
      board.Refusal(refusal) => refusal.text()
      push.Refusal(refusal) => refusal.text()
      Objection(objection) => objection.message
    }
  }

  // Suggested cuts can be made one at a time, so those that are still needed come back.
  if command is :cut and shown is some(:suggestion(_)) {
    @proposal = proposal.suggestion(@circuit.value, @layout.board)
  }
}

// A board is never finished on the strength of a piece that's still in hand.
pub fn Editor.is_finished(self) -> Bool {
  claim result == (@hand is none and verdict.matches(@circuit.value, @layout.board))

  @hand is none and @report.is_finished
}

// A piece that doesn't fit where it's held counts as being off the board.
fn preview(board: Board, held: Held) -> Board {
  var next = copy board
  next.place(held.piece, held.holes) catch _ { next.remove(held.piece) }
  next
}

fn report_on(circuit: Circuit, board: Board, hand: Hand?) -> Report {
  if hand is some(full) {
    report.check(circuit, preview(board, full.held))
  } else {
    report.check(circuit, board)
  }
}

// The layout and the hand change only here, together with all that was worked out from them.
fn Editor.update(edit self, take layout: Frozen<Layout>, take hand: Hand?) {
  @report = Frozen.of(report_on(@circuit.value, layout.board, hand))
  @layout = layout
  @hand = hand
  @problem = none
  @proposal = none
}

fn Editor.hold(edit self, take hand: Hand?) { @update(@layout, hand) }

// `shown` is the proposal that was on show when the command was given.
fn Editor.apply(edit self, command: Command, shown: Proposal?) {
  proved require if shown is some(found) { is_for(found, @circuit.value, @layout.board) }
  claim if fails { identical(self, old self) }
  claim if command is :cut and (old @hand) is none { @hand is none }
  claim if command is :accept { has_accepted(@layout.board, (old @layout).board, shown) }

  claim if command is :push(way) {
    succeeds == can_push(old self, way) and (fails or has_pushed(self, old self, way))
  }

  claim command is :undo or can_undo_to(self, old self)

  match command {
    :step(direction) => @move(direction, 1)
    :leap(direction) => @move(direction, leap_length)
    :next_part => @take_next_part()
    :grab => if @hand is none { @hold(@hand_at_cursor()) } else { @put_down() }
    :rotate => @rotate()
    :stretch => @toggle_stretch()
    :jumper => if @hand?.held.piece is some(:jumper(_)) { @put_down() } else { @start_jumper() }
    :cancel => @hold(none)
    :delete => @delete()
    :cut => @toggle_cut()
    :push(way) => @push_sideways(way)
    :suggest_cuts => @suggest_cuts()
    :plan_wiring => @plan_wiring()
    :accept => @accept(shown)
    :next_problem => @visit_next_problem()
    :undo => @undo()
    :redo => @redo()
    :flip => @side = if @side is :top { :solder } else { :top }
    :zoom => @zoom = if @zoom is :large { :compact } else { :large }
  }
}

// Returns what a step in this direction adds to a hole's column.
fn Editor.column_step(self, direction: Direction) -> Step {
  if @side is :top { direction.right_by } else { -direction.right_by }
}

// The cursor stops at the board's edge.
fn Editor.move(edit self, direction: Direction, distance: Int) {
  board = @layout.board
  target = Hole {
    column: (@cursor.column + @column_step(direction) * distance).clamp(0, board.columns - 1),
    row: (@cursor.row + direction.down_by * distance).clamp(0, board.rows - 1),
  }

  if @hand is some(hand) { @hold(hand.shifted(target.minus(@cursor))) }
  @cursor = target
}

fn Editor.check_hand_is_empty(self) {
  if @hand is not none { fail Objection.hand_is_full }
}

fn Editor.toggle_cut(edit self) {
  @check_hand_is_empty()
  var next = copy @layout.board
  if next.cuts.has(@cursor) { next.mend(@cursor) } else { next.cut(@cursor) }
  @commit(@layout.with_board(next))
}
