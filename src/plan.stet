// Plans cuts and jumpers together. The searches only propose them. This module makes them on a copy
// of the board, and checks that.
import ./board { Board, Piece }
import ./circuit { Circuit }
import ./copper { connected }
import ./hole { Hole }
import ./links
import ./report
import ./slide
import ./suggest
import ./survey { Jumper }
import ./verdict { matches, spots, unplaced_parts }

// The problems are accidental joins, missing connections and unplaced parts.
pub type Outcome = finished | problems(Size)

// `wired` is the board with these cuts and jumpers, and `outcome` is what the check says of it.
pub data Plan { cuts: List<Hole>, jumpers: List<Jumper>, wired: Board, outcome: Outcome }

// Every piece is where it was, and the only new ones are these jumpers.
pub spec fn has_more_jumpers(after: Board, before: Board, jumpers: [Jumper]) -> Bool {
  (every piece, holes in before.pieces { after.pieces.get(piece) == holes })
    and (every jumper in jumpers {
      any piece, holes in after.pieces {
        not before.pieces.has(piece) and is_jumper(piece, holes, jumper)
      }
    })
    and every piece, holes in after.pieces {
      before.pieces.has(piece) or any jumper in jumpers { is_jumper(piece, holes, jumper) }
    }
}

spec fn is_jumper(piece: Piece, holes: [Hole], jumper: Jumper) -> Bool {
  piece is :jumper(_) and holes.size == 2 and holes[0] == jumper.from and holes[1] == jumper.to
}

// `after` is `before` with just the plan's cuts and jumpers added.
pub spec fn carries_out(after: Board, before: Board, plan: Plan) -> Bool {
  has_more_jumpers(after, before, plan.jumpers) and every at: Hole {
    after.cuts.has(at) == (before.cuts.has(at) or plan.cuts.has(at))
  }
}

// Any legs of two nets that are connected afterward were connected before.
pub spec fn joins_no_nets(circuit: Circuit, before: Board, after: Board) -> Bool {
  every a in spots(circuit, before) {
    every b in spots(circuit, before) {
      if a.pin.net != b.pin.net and connected(after, a.at, b.at) { connected(before, a.at, b.at) }
    }
  }
}

// The plan adds just what it lists, joins no nets, and is right about finishing the board.
pub spec fn is_sound(circuit: Circuit, board: Board, plan: Plan) -> Bool {
  carries_out(plan.wired, board, plan)
    and joins_no_nets(circuit, board, plan.wired)
    and (plan.outcome is :finished) == matches(circuit, plan.wired)
}

pub fn make(circuit: Circuit, board: Board) -> Plan {
  claim is_sound(circuit, board, result)
  claim result.wired != board or (result.cuts.is_empty() and result.jumpers.is_empty())

  // Each cut is in an empty hole, and copper that's already right is never cut.
  claim every at in result.cuts {
    board.has_copper(at)
      and not board.occupants.has(at)
      and suggest.is_shorted(board, spots(circuit, board), at)
  }

  cuts = slide.cuts(circuit, board)
  parted = board.with_cuts(cuts)
  jumpers = links.jumpers(circuit, parted)
  wired = with_jumpers(parted, jumpers)
  prove if cuts.size > 0 { wired.cuts.has(cuts[0]) and not board.cuts.has(cuts[0]) }
  prove if jumpers.size > 0 { jumpers.has(jumpers[0]) and wired.pieces != board.pieces }
  if not keeps_nets_apart(circuit, board, wired) { panic("the plan would join two nets") }
  Plan { cuts, jumpers, wired, outcome: outcome_of(circuit, wired) }
}

// Returns none if the plan is empty.
pub fn Plan.first_hole(self) -> Hole? {
  claim (result is none) == (@cuts.is_empty() and @jumpers.is_empty())

  (@cuts + @jumpers.map(jumper => jumper.from)).min_by(at => at.reading_order())
}

fn with_jumpers(board: Board, jumpers: [Jumper]) -> Board {
  claim has_more_jumpers(result, board, jumpers) and identical(result.cuts, board.cuts)

  var next = copy board
  for i, jumper in jumpers {
    invariant has_more_jumpers(next, board, jumpers[..i]) and identical(next.cuts, board.cuts)

    next.place(next.new_jumper(), [jumper.from, jumper.to]) catch _ {
      panic("a planned jumper's ends are in open holes")
    }
  }

  next
}

// A group that has two nets afterward has to have been one group before.
fn keeps_nets_apart(circuit: Circuit, before: Board, after: Board) -> Bool {
  claim if result { joins_no_nets(circuit, before, after) }

  legs = spots(circuit, before)
  holes = legs.map(leg => leg.at)
  (earlier, later) = (copper.groups(before, holes), copper.groups(after, holes))
  (origins, groups) = (holes.map(at => earlier[at]), holes.map(at => later[at]))
  shorted = mixed(groups, legs.map(leg => leg.pin.net))
  merged = mixed(groups, origins)
  prove every i in 0..legs.size {
    every j in 0..legs.size {
      (groups[i] == groups[j]) == connected(after, legs[i].at, legs[j].at)
        and (origins[i] == origins[j]) == connected(before, legs[i].at, legs[j].at)
    }
  }

  not shorted.any(group => merged.has(group))
}

// Returns the groups whose members don't all have the same label.
fn mixed<T: Equal + Copy + Owned>(groups: [Hole], labels: [T]) -> Set<Hole> {
  proved require groups.size == labels.size
  claim every i in 0..groups.size {
    every j in 0..groups.size {
      if groups[i] == groups[j] and labels[i] != labels[j] { result.has(groups[i]) }
    }
  }

  var first = Map<Hole, T>(), found = Set<Hole>()
  for i, group in groups {
    invariant every j in 0..i {
      first.get(groups[j]) is some(label) and (label == labels[j] or found.has(groups[j]))
    }

    if first.get_or_insert(group, labels[i]) != labels[i] { found.add(group) }
  }

  found
}

fn outcome_of(circuit: Circuit, board: Board) -> Outcome {
  claim (result is :finished) == matches(circuit, board)

  checked = report.check(circuit, board)
  if checked.is_finished { return :finished }
  :problems(checked.joins.size + checked.gaps.size + unplaced_parts(circuit, board).size)
}
