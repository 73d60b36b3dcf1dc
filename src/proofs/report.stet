// What the search for missing connections keeps true, in terms of the groups' labels.
part of report

spec fn labels_legs(board: Board, spots: [Spot], groups: Map<Hole, Hole>) -> Bool {
  every a in spots {
    groups.has(a.at) and every b in spots {
      (groups.get(a.at) == groups.get(b.at)) == connected(board, a.at, b.at)
    }
  }
}

// The ends of the gap are legs of one net, in different groups.
spec fn spans(spots: [Spot], groups: Map<Hole, Hole>, gap: Gap) -> Bool {
  spots.has(gap.from)
    and spots.has(gap.to)
    and gap.from.pin.net == gap.to.pin.net
    and groups.get(gap.from.at) != groups.get(gap.to.at)
}

// One of these gaps is in the leg's net, and ends in its group.
spec fn reaches(gaps: [Gap], groups: Map<Hole, Hole>, leg: Spot) -> Bool {
  any gap in gaps {
    gap.from.pin.net == leg.pin.net
      and (groups.get(gap.from.at) == groups.get(leg.at)
        or groups.get(gap.to.at) == groups.get(leg.at))
  }
}

// Until there's a gap, the tree is all in the first leg's group. Then a gap reaches each group in
// it.
spec fn is_in_tree(members: [Spot], groups: Map<Hole, Hole>, gaps: [Gap], leg: Spot) -> Bool {
  if gaps.is_empty() {
    groups.get(leg.at) == groups.get((members.first() else leg).at)
  } else {
    reaches(gaps, groups, leg)
  }
}

spec fn is_candidate(
  members: [Spot],
  groups: Map<Hole, Hole>,
  gaps: [Gap],
  candidate: Candidate,
) -> Bool {
  members.has(candidate.spot)
    and groups.get(candidate.spot.at) == candidate.group
    and members.has(candidate.nearest)
    and is_in_tree(members, groups, gaps, candidate.nearest)
}

spec fn is_priced(groups: Map<Hole, Hole>, candidate: Candidate) -> Bool {
  candidate.cost >= 0
    and (candidate.cost == 0) == (groups.get(candidate.nearest.at) == candidate.group)
}

proof fn faultless_board_matches(circuit: Circuit, board: Board, placed: [Spot]) {
  require every pin in circuit.pins {
    verdict.hole_of(board, pin) is some(at) and placed.has(Spot { pin, at })
  }

  require every a in placed {
    every b in placed { connected(board, a.at, b.at) == (a.pin.net == b.pin.net) }
  }

  claim verdict.matches(circuit, board)
}
