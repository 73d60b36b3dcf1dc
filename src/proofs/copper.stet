// Lemmas about paths through the copper.
part of copper

proof fn path_connects(board: Board, path: Path, from: Hole, to: Hole) {
  require leads(board, path.holes, from, to)
  claim connected(board, from, to)
}

pub proof fn connected_to_itself(board: Board, at: Hole) {
  claim connected(board, at, at)

  path_connects(board, Path { holes: [at] }, at, at)
}

pub proof fn connected_onward(board: Board, from: Hole, to: Hole) {
  require connected(board, from, to)
  claim every next: Hole {
    if touches(board, to, next) { connected(board, from, next) }
  }

  prove every path: Path {
    every next: Hole {
      if leads(board, path.holes, from, to) and touches(board, to, next) {
        connected(board, from, next)
      }
    }
  } by {
    path_connects(board, Path { holes: path.holes + [next] }, from, next)
  }
}

proof fn path_stays_in(board: Board, found: Set<Hole>, path: [Hole], from: Hole, to: Hole) {
  require leads(board, path, from, to), found.has(from)
  require every a in found {
    every b: Hole {
      if touches(board, a, b) { found.has(b) }
    }
  }

  claim found.has(to)

  if path.size > 1 {
    path_stays_in(board, found, path[..path.size - 1], from, path[path.size - 2])
  }
}

proof fn closed_set_has_all(board: Board, found: Set<Hole>, start: Hole) {
  require found.has(start)
  require every a in found {
    every b: Hole {
      if touches(board, a, b) { found.has(b) }
    }
  }

  claim every at: Hole {
    if connected(board, start, at) { found.has(at) }
  }

  prove every at: Hole {
    every path: Path {
      if leads(board, path.holes, start, at) { found.has(at) }
    }
  } by {
    path_stays_in(board, found, path.holes, start, at)
  }
}

proof fn transitive_along_path(board: Board, path: [Hole], from: Hole, to: Hole, other: Hole) {
  require leads(board, path, from, to)
  claim connected(board, other, from) == connected(board, other, to)

  if path.size > 1 {
    last = path[path.size - 2]
    transitive_along_path(board, path[..path.size - 1], from, last, other)
    if connected(board, other, last) { connected_onward(board, other, last) }
    if connected(board, other, to) { connected_onward(board, other, to) }
  }
}

// Whatever leads to one of two connected holes leads to the other.
pub proof fn connected_is_transitive(board: Board, a: Hole, b: Hole, other: Hole) {
  claim if connected(board, a, b) { connected(board, other, a) == connected(board, other, b) }

  prove every path: Path {
    if leads(board, path.holes, a, b) { connected(board, other, a) == connected(board, other, b) }
  } by {
    transitive_along_path(board, path.holes, a, b, other)
  }
}

// A connection runs both ways, so two connected holes lead to the same holes.
pub proof fn connected_is_symmetric(board: Board, a: Hole, b: Hole, other: Hole) {
  claim if connected(board, a, b) {
    connected(board, b, a) and connected(board, a, other) == connected(board, b, other)
  }

  connected_to_itself(board, b)
  connected_is_transitive(board, a, b, b)
}

pub proof fn strip_connects(board: Board, left: Hole, right: Hole) {
  require left.row == right.row, left.column <= right.column
  require every at: Hole {
    if at.row == left.row and left.column <= at.column <= right.column { board.has_copper(at) }
  }

  claim connected(board, left, right) and connected(board, right, left)
  decreases right.column - left.column

  connected_to_itself(board, left)
  if left.column < right.column {
    before = Hole { ..right, column: right.column - 1 }
    strip_connects(board, left, before)
    connected_onward(board, left, before)
    connected_is_symmetric(board, left, right, right)
  }
}

// Each group has just the holes that are connected to the one that stands for it.
spec fn is_grouping(board: Board, found: Map<Hole, Hole>) -> Bool {
  every _, group in found {
    every b: Hole { (found.get(b) == group) == connected(board, group, b) }
  }
}

proof fn grouping_grows(
  board: Board,
  before: Map<Hole, Hole>,
  after: Map<Hole, Hole>,
  start: Hole,
) {
  require is_grouping(board, before), not before.has(start)
  require every at: Hole {
    after.get(at) == if connected(board, start, at) { some(start) } else { before.get(at) }
  }

  claim is_grouping(board, after) and after.has(start)

  connected_to_itself(board, start)
  prove every at, group in before { group != start and not connected(board, start, at) } by {
    connected_is_transitive(board, start, at, group)
  }
}

proof fn grouping_is_exact(board: Board, found: Map<Hole, Hole>) {
  require is_grouping(board, found)
  claim every a, group in found {
    every b: Hole { (found.get(b) == group) == connected(board, a, b) }
  }

  prove every a, group in found {
    every b: Hole { (found.get(b) == group) == connected(board, a, b) }
  } by {
    connected_is_symmetric(board, group, a, b)
  }
}
