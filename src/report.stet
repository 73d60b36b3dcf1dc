// Compares a board with its circuit, and says what's still wrong.
import ./board { Board }
import ./circuit { Circuit }
import ./copper { connected }
import ./hole { Hole }
import ./joins { Join }
import ./verdict { Spot, spots }

part proofs/report

// Two legs of one net that aren't connected yet.
pub data Gap { from: Spot, to: Spot }

// `groups` has the holes that are connected to a part's leg, each with a label for its group.
pub data Report { is_finished: Bool, groups: Map<Hole, Hole>, gaps: List<Gap>, joins: List<Join> }

pub spec fn is_missing(board: Board, spots: [Spot], gap: Gap) -> Bool {
  spots.has(gap.from)
    and spots.has(gap.to)
    and gap.from.pin.net == gap.to.pin.net
    and not connected(board, gap.from.at, gap.to.at)
}

// One of these gaps is in the leg's net, and ends on the copper that the leg is on.
pub spec fn is_shown(board: Board, gaps: [Gap], leg: Spot) -> Bool {
  any gap in gaps {
    gap.from.pin.net == leg.pin.net
      and (connected(board, leg.at, gap.from.at) or connected(board, leg.at, gap.to.at))
  }
}

pub spec fn shows_every_gap(board: Board, spots: [Spot], gaps: [Gap]) -> Bool {
  every a in spots {
    every b in spots {
      if a.pin.net == b.pin.net and not connected(board, a.at, b.at) { is_shown(board, gaps, a) }
    }
  }
}

pub fn check(circuit: Circuit, board: Board) -> Report {
  claim result.is_finished == verdict.matches(circuit, board)
  claim every join in result.joins { joins.is_real(board, spots(circuit, board), join) }

  // Every short is traced.
  claim every a in spots(circuit, board) {
    every b in spots(circuit, board) {
      if a.pin.net != b.pin.net and connected(board, a.at, b.at) {
        joins.is_traced(board, result.joins, a)
      }
    }
  }

  // Every missing connection is shown, and no other.
  claim every gap in result.gaps { is_missing(board, spots(circuit, board), gap) }
  claim shows_every_gap(board, spots(circuit, board), result.gaps)

  // Nobody is told to solder a board that has a problem, or left with an unfinished one and no
  // reason for it.
  claim result.is_finished
    == (result.joins.is_empty()
      and result.gaps.is_empty()
      and every pin in circuit.pins { verdict.hole_of(board, pin) is not none })

  placed = spots(circuit, board)
  groups = copper.groups(board, placed.map(spot => spot.at))
  prove labels_legs(board, placed, groups)
  (gaps, traced) = (find_gaps(placed, groups), joins.trace_all(board, placed))
  prove shows_every_gap(board, placed, gaps)
  prove if gaps.is_empty()
      and traced.is_empty()
      and every pin in circuit.pins { verdict.hole_of(board, pin) is not none } {
    verdict.matches(circuit, board)
  } by {
    faultless_board_matches(circuit, board, placed)
  }

  Report { is_finished: verdict.is_finished(circuit, board), groups, gaps, joins: traced }
}

fn find_gaps(placed: [Spot], groups: Map<Hole, Hole>) -> List<Gap> {
  claim every gap in result { spans(placed, groups, gap) }
  claim every a in placed {
    every b in placed {
      if a.pin.net == b.pin.net and groups.get(a.at) != groups.get(b.at) {
        reaches(result, groups, a)
      }
    }
  }

  var gaps = List<Gap>()
  nets = placed.group_by(spot => spot.pin.net)
  for _, members in nets {
    invariant every gap in gaps { spans(placed, groups, gap) }
    invariant every a in placed {
      _rest.has(a.pin.net) or every b in placed {
        if a.pin.net == b.pin.net and groups.get(a.at) != groups.get(b.at) {
          reaches(gaps, groups, a)
        }
      }
    }

    gaps.append(gaps_in_net(members, groups))
  }

  gaps
}

// A leg that isn't in the tree yet, and the nearest one that is.
data Candidate { spot: Spot, group: Hole, nearest: Spot, cost: Int }

// Returns the fewest and shortest links that would complete a net. This is Prim's spanning tree, in
// which a link between legs that are already connected costs nothing.
fn gaps_in_net(members: [Spot], groups: Map<Hole, Hole>) -> List<Gap> {
  proved require every a in members { a.pin.net == members[0].pin.net }
  claim every gap in result { spans(members, groups, gap) }
  claim every a in members {
    every b in members {
      if groups.get(a.at) != groups.get(b.at) { reaches(result, groups, a) }
    }
  }

  var gaps = List<Gap>(), newest = members[0]
  var outside = members[1..].map(spot => Candidate {
    spot,
    group: groups[spot.at],
    nearest: newest,
    cost: Int.max_value(),
  })

  loop {
    // Each leg is in the tree or a candidate, and a link is free exactly when it's within a group.
    invariant every gap in gaps { spans(members, groups, gap) }
    invariant members.has(newest)
      and is_in_tree(members, groups, gaps, newest)
      and is_in_tree(members, groups, gaps, members[0])
    invariant every a in members {
      is_in_tree(members, groups, gaps, a) or outside.any(candidate => candidate.spot == a)
    }

    invariant every candidate in outside {
      is_candidate(members, groups, gaps, candidate)
        and (is_priced(groups, candidate) or (candidate.nearest == newest and candidate.cost > 0))
    }

    group = groups[newest.at]
    spec before = outside
    for i, edit candidate in outside {
      invariant every j in 0..i {
        outside[j].spot == before[j].spot
          and is_candidate(members, groups, gaps, outside[j])
          and is_priced(groups, outside[j])
      }

      step = candidate.spot.at.minus(newest.at)
      cost = if candidate.group == group {
        0
      } else {
        step.column * step.column + step.row * step.row
      }

      prove cost >= 0 and (cost == 0) == (candidate.group == group)
      if cost < candidate.cost { (candidate.nearest, candidate.cost) = (newest, cost) }
    }

    spec earlier = gaps
    chosen = outside.swap_remove(outside.find_min_by(candidate => candidate.cost) else return gaps)
    if chosen.cost > 0 { gaps.push(Gap { from: chosen.nearest, to: chosen.spot }) }
    prove every a in members {
      if is_in_tree(members, groups, earlier, a) { is_in_tree(members, groups, gaps, a) }
    }

    prove is_in_tree(members, groups, gaps, chosen.spot)
    newest = chosen.spot
  }
}
