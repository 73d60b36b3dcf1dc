// Puts suggested cuts or a plan on show, and accepts them.
part of editor

fn Editor.suggest_cuts(edit self) {
  @check_hand_is_empty()
  if @report.joins.is_empty() { fail Objection.no_joins }
  found = proposal.suggestion(@circuit.value, @layout.board) else fail Objection.no_room_to_cut
  @cursor = found.cuts()[0]
  @proposal = found
}

fn Editor.plan_wiring(edit self) {
  @check_hand_is_empty()
  if @report.joins.is_empty() and @report.gaps.is_empty() { fail Objection.nothing_to_wire }
  found = plan.make(@circuit.value, @layout.board)
  @cursor = found.first_hole() else fail Objection.no_room_to_wire
  @proposal = :plan(Frozen.of(found))
}

spec fn has_more_cuts(after: Board, before: Board, holes: [Hole]) -> Bool {
  after.pieces == before.pieces
    and every at: Hole { after.cuts.has(at) == (before.cuts.has(at) or holes.has(at)) }
}

// The board has just what was proposed added to it. With nothing proposed, it's as it was.
spec fn has_accepted(after: Board, before: Board, shown: Proposal?) -> Bool {
  match shown {
    none => identical(after, before)
    some(:suggestion(cuts)) => has_more_cuts(after, before, cuts)
    some(:plan(found)) => identical(after, found.wired)
  }
}

fn Editor.accept(edit self, shown: Proposal?) {
  proved require if shown is some(found) { is_for(found, @circuit.value, @layout.board) }
  claim succeeds == (shown is not none)
  claim has_accepted(@layout.board, (old @layout).board, shown)

  accepted = shown else fail Objection.no_suggestions
  @commit(@layout.with_board(accepted.applied_to(@layout.board)))
}
