// Why a push changes no connection. It keeps everything on a strip in order, so two legs have a cut
// between them afterward exactly when they had one before. And each jumper keeps its ends.
part of push

spec fn is_between(at: Hole, a: Hole, b: Hole) -> Bool {
  at.row == a.row and (a.column <= at.column <= b.column or b.column <= at.column <= a.column)
}

spec fn on_one_stretch(board: Board, a: Hole, b: Hole) -> Bool {
  a.row == b.row and every cut in board.cuts { not is_between(cut, a, b) }
}

spec fn has_every_leg(after: Board, before: Board) -> Bool {
  every piece, holes in before.pieces {
    after.pieces.get(piece) is some(moved) and moved.size == holes.size
  }
}

// No leg is lost, and legs that were on one stretch of copper still are.
spec fn keeps_stretches(before: Board, after: Board) -> Bool {
  has_every_leg(after, before) and every a, _ in before.occupants {
    every b, _ in before.occupants {
      if on_one_stretch(before, a, b) {
        on_one_stretch(after, follow(before, after, a), follow(before, after, b))
      }
    }
  }
}

proof fn leg_is_followed(before: Board, after: Board, at: Hole) {
  require has_every_leg(after, before), before.occupants.has(at)
  claim after.occupants.get(follow(before, after, at)) == before.occupants.get(at)
  claim follow(after, before, follow(before, after, at)) == at
}

proof fn stretch_connects(board: Board, a: Hole, b: Hole) {
  require board.occupants.has(a), board.occupants.has(b), on_one_stretch(board, a, b)
  claim connected(board, a, b)

  // Either hole may be the left one.
  if a.column <= b.column {
    copper.strip_connects(board, a, b)
  } else {
    copper.strip_connects(board, b, a)
  }
}

proof fn stretch_still_connects(before: Board, after: Board, a: Hole, b: Hole) {
  require keeps_stretches(before, after), before.occupants.has(a), before.occupants.has(b)
  require on_one_stretch(before, a, b)
  claim connected(after, follow(before, after, a), follow(before, after, b))

  leg_is_followed(before, after, b)
  stretch_connects(after, follow(before, after, a), follow(before, after, b))
}

proof fn jumper_still_connects(before: Board, after: Board, a: Hole, b: Hole) {
  require has_every_leg(after, before), shares_jumper(before, a, b)
  claim before.occupants.has(a) and before.occupants.has(b)
  claim shares_jumper(after, follow(before, after, a), follow(before, after, b))
}

// A path may end in an empty hole, so this is about any leg on the stretch where it ends.
proof fn path_still_connects(
  before: Board,
  after: Board,
  path: [Hole],
  from: Hole,
  end: Hole,
  to: Hole,
) {
  require keeps_stretches(before, after), before.occupants.has(from), before.occupants.has(to)
  require leads(before, path, from, end), on_one_stretch(before, end, to)
  claim connected(after, follow(before, after, from), follow(before, after, to))

  if path.size == 1 {
    stretch_still_connects(before, after, from, to)
  } else {
    last = path[path.size - 2]
    if shares_jumper(before, last, end) {
      jumper_still_connects(before, after, last, end)
      path_still_connects(before, after, path[..path.size - 1], from, last, last)
      start = follow(before, after, from)
      copper.connected_onward(after, start, follow(before, after, last))

      // From the jumper's far end, the copper leads on to the leg.
      stretch_still_connects(before, after, end, to)
      copper.connected_is_transitive(
        after,
        follow(before, after, end),
        follow(before, after, to),
        start,
      )
    } else {
      path_still_connects(before, after, path[..path.size - 1], from, last, to)
    }
  }
}

proof fn still_connected(before: Board, after: Board, a: Hole, b: Hole) {
  require keeps_stretches(before, after), before.occupants.has(a), before.occupants.has(b)
  claim if connected(before, a, b) {
    connected(after, follow(before, after, a), follow(before, after, b))
  }

  prove every path: copper.Path {
    if leads(before, path.holes, a, b) {
      connected(after, follow(before, after, a), follow(before, after, b))
    }
  } by {
    path_still_connects(before, after, path.holes, a, b, b)
  }
}

proof fn leg_is_pushed(before: Board, after: Board, push: Push, at: Hole) {
  require is_pushed(after, before, push), before.occupants.has(at)
  claim goes_to(push, at, follow(before, after, at))
  claim not after.cuts.has(follow(before, after, at))
}

proof fn order_is_kept(before: Board, after: Board, push: Push, a: Hole, b: Hole) {
  require is_pushed(after, before, push), before.occupants.has(a), before.occupants.has(b)
  claim on_one_stretch(before, a, b)
    == on_one_stretch(after, follow(before, after, a), follow(before, after, b))

  leg_is_pushed(before, after, push, a)
  leg_is_pushed(before, after, push, b)
}

proof fn stretches_are_kept(before: Board, after: Board, push: Push) {
  require is_pushed(after, before, push)
  claim keeps_stretches(before, after) and keeps_stretches(after, before)

  prove every a, _ in before.occupants {
    every b, _ in before.occupants {
      on_one_stretch(before, a, b)
        == on_one_stretch(after, follow(before, after, a), follow(before, after, b))
    }
  } by {
    order_is_kept(before, after, push, a, b)
  }

  prove every a, _ in after.occupants {
    every b, _ in after.occupants {
      on_one_stretch(after, a, b)
        == on_one_stretch(before, follow(after, before, a), follow(after, before, b))
    }
  } by {
    leg_is_followed(after, before, a)
    leg_is_followed(after, before, b)

    // The same fact is read backward, from the holes that these legs came from.
    order_is_kept(before, after, push, follow(after, before, a), follow(after, before, b))
  }
}

pub proof fn connections_are_kept(before: Board, after: Board, push: Push) {
  require is_pushed(after, before, push)
  claim connects_the_same(before, after)

  stretches_are_kept(before, after, push)
  prove every a, _ in before.occupants {
    every b, _ in before.occupants {
      connected(before, a, b)
        == connected(after, follow(before, after, a), follow(before, after, b))
    }
  } by {
    leg_is_followed(before, after, a)
    leg_is_followed(before, after, b)
    still_connected(before, after, a, b)

    // With the boards swapped, that shows that nothing new is connected.
    still_connected(after, before, follow(before, after, a), follow(before, after, b))
  }
}
