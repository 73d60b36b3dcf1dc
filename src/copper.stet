// Works out which holes are electrically connected.
import ./board { Board }
import ./hole { Hole }

part proofs/copper

// Two holes are side by side on a strip, and neither is cut.
pub spec fn shares_copper(board: Board, a: Hole, b: Hole) -> Bool {
  board.has_copper(a)
    and board.has_copper(b)
    and a.row == b.row
    and (a.column - b.column).abs() == 1
}

// Two holes hold the ends of one jumper.
pub spec fn shares_jumper(board: Board, a: Hole, b: Hole) -> Bool {
  a != b
    and any piece, holes in board.pieces { piece is :jumper(_) and holes.has(a) and holes.has(b) }
}

pub spec fn touches(board: Board, a: Hole, b: Hole) -> Bool {
  shares_copper(board, a, b) or shares_jumper(board, a, b)
}

pub spec data Path { holes: List<Hole> }

pub spec fn leads(board: Board, path: [Hole], from: Hole, to: Hole) -> Bool {
  path.size > 0
    and path[0] == from
    and path[path.size - 1] == to
    and every i in 1..path.size { touches(board, path[i - 1], path[i]) }
}

// Current can get from one hole to the other without going through a part.
pub spec fn connected(board: Board, from: Hole, to: Hole) -> Bool {
  any path: Path { leads(board, path.holes, from, to) }
}

pub fn neighbors(board: Board, at: Hole) -> List<Hole> {
  claim every other: Hole { result.has(other) == touches(board, at, other) }

  var found = List<Hole>()
  if not board.has_copper(at) { return found }
  left = Hole { ..at, column: at.column - 1 }
  right = Hole { ..at, column: at.column + 1 }
  if board.has_copper(left) { found.push(left) }
  if board.has_copper(right) { found.push(right) }
  found + other_ends(board, at)
}

// Returns where the jumper in this hole leads, if there is one.
pub fn other_ends(board: Board, at: Hole) -> List<Hole> {
  claim every other: Hole { result.has(other) == shares_jumper(board, at, other) }

  leg = board.occupants.get(at) else return []
  if leg.piece is not :jumper(_) { return [] }
  board.pieces[leg.piece].filter(end => end != at)
}

// Returns every hole that's connected to this one.
pub fn connected_holes(board: Board, start: Hole) -> Set<Hole> {
  claim every at: Hole { result.has(at) == connected(board, start, at) }

  var found = Set<Hole>(), pending: List<Hole> = [start]
  found.add(start)
  proof connected_to_itself(board, start)
  while pending.pop() is some(at) {
    invariant found.has(start)
    invariant every a in pending { found.has(a) }
    invariant every a in found { connected(board, start, a) }
    invariant every a in found {
      pending.has(a) or every b: Hole {
        if touches(board, a, b) { found.has(b) }
      }
    }

    proof connected_onward(board, start, at)
    add_new(edit found, edit pending, neighbors(board, at))
  }

  proof closed_set_has_all(board, found, start)
  found
}

fn add_new(edit found: Set<Hole>, edit pending: List<Hole>, holes: [Hole]) {
  claim every at: Hole { found.has(at) == ((old found).has(at) or holes.has(at)) }
  claim every at: Hole {
    pending.has(at) == ((old pending).has(at) or (holes.has(at) and not (old found).has(at)))
  }

  for next in holes {
    if not found.has(next) {
      found.add(next)
      pending.push(next)
    }
  }
}

// Maps each of these holes, and each that's connected to one, to a hole that stands for its group.
pub fn groups(board: Board, starts: [Hole]) -> Map<Hole, Hole> {
  claim every at in starts { result.has(at) }
  claim every a, group in result {
    every b: Hole { (result.get(b) == group) == connected(board, a, b) }
  }

  var found = Map<Hole, Hole>()
  for start in starts {
    // Each group is labeled whole, so a hole with no label begins a new one.
    invariant is_grouping(board, found)

    if found.has(start) { continue }
    spec before = found
    label(edit found, connected_holes(board, start), start)
    proof grouping_grows(board, before, found, start)
  }

  proof grouping_is_exact(board, found)
  found
}

fn label(edit found: Map<Hole, Hole>, members: Set<Hole>, group: Hole) {
  claim every at: Hole {
    found.get(at) == if members.has(at) { some(group) } else { (old found).get(at) }
  }

  for at in members { found[at] = group }
}
