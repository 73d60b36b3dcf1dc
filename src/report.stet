// Compares a board with its circuit, and says what's still wrong.
import ./board { Board }
import ./circuit { Circuit }
import ./copper { connected }
import ./hole { Hole }
import ./joins { Join }
import ./verdict { Spot, spots }

// Two legs of one net that aren't connected yet.
pub data Gap { from: Spot, to: Spot }

// `groups` has the holes that are connected to a part's leg, each with a label for its group.
pub data Report { is_finished: Bool, groups: Map<Hole, Hole>, gaps: List<Gap>, joins: List<Join> }

pub fn check(circuit: Circuit, board: Board) -> Report {
  claim result.is_finished == verdict.matches(circuit, board)

  // Nobody is told to solder a board that has a short on it.
  claim if result.is_finished { result.joins.is_empty() }
  claim every join in result.joins { joins.is_real(board, spots(circuit, board), join) }

  // Every short is traced.
  claim every a in spots(circuit, board) {
    every b in spots(circuit, board) {
      if a.pin.net != b.pin.net and connected(board, a.at, b.at) {
        joins.is_traced(board, result.joins, a)
      }
    }
  }

  placed = spots(circuit, board)
  groups = copper.groups(board, placed.map(spot => spot.at))
  var gaps = List<Gap>()
  for _, members in placed.group_by(spot => spot.pin.net) {
    gaps.append(gaps_in_net(members, groups))
  }

  Report {
    is_finished: verdict.is_finished(circuit, board),
    groups,
    gaps,
    joins: joins.trace_all(board, placed),
  }
}

// A leg that isn't in the tree yet, and the nearest one that is.
data Candidate { spot: Spot, group: Hole, nearest: Spot, cost: Int }

// Returns the fewest and shortest links that would complete a net. This is Prim's spanning tree, in
// which a link between legs that are already connected costs nothing.
fn gaps_in_net(members: [Spot], groups: Map<Hole, Hole>) -> List<Gap> {
  var gaps = List<Gap>(), newest = members[0]
  var outside = members[1..].map(spot => Candidate {
    spot,
    group: groups[spot.at],
    nearest: newest,
    cost: Int.max_value(),
  })

  loop {
    group = groups[newest.at]
    for edit candidate in outside {
      step = candidate.spot.at.minus(newest.at)
      cost = if candidate.group == group {
        0
      } else {
        step.column * step.column + step.row * step.row
      }

      if cost < candidate.cost { (candidate.nearest, candidate.cost) = (newest, cost) }
    }

    chosen = outside.swap_remove(outside.find_min_by(candidate => candidate.cost) else return gaps)
    if chosen.cost > 0 { gaps.push(Gap { from: chosen.nearest, to: chosen.spot }) }
    newest = chosen.spot
  }
}
