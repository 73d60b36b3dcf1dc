// Why no short is missed: on the way from a leg to one of another net, two holes that touch must
// have been reached from legs of different nets.
part of joins

// Each leg's hole was reached from that leg, and each other hole from a leg that it's connected to.
spec fn is_rooted(board: Board, spots: [Spot], visits: Map<Hole, Visit>) -> Bool {
  (every spot in spots { visits.get(spot.at)?.source == spot })
    and every at, visit in visits { connected(board, visit.source.at, at) }
}

spec fn is_explored(board: Board, visits: Map<Hole, Visit>, at: Hole) -> Bool {
  every next: Hole {
    if touches(board, at, next) { visits.has(next) }
  }
}

spec fn covers(board: Board, spots: [Spot], visits: Map<Hole, Visit>) -> Bool {
  is_rooted(board, spots, visits) and every at, _ in visits { is_explored(board, visits, at) }
}

spec fn has_join(joins: [Join], from: Hole, to: Hole) -> Bool {
  any join in joins { join.from.at == from and join.to.at == to }
}

// If these holes were reached from different nets, the lower one first, their legs are reported.
spec fn is_reported(
  visits: Map<Hole, Visit>,
  reported: Set<(Hole, Hole)>,
  a: Hole,
  b: Hole,
) -> Bool {
  if visits.get(a) is some(here)
      and visits.get(b) is some(there)
      and here.source.pin.net < there.source.pin.net {
    reported.has((here.source.at, there.source.at))
  }
}

// Wherever the searches from two nets meet, there's a join between their legs.
spec fn has_every_meeting(board: Board, visits: Map<Hole, Visit>, joins: [Join]) -> Bool {
  every a, here in visits {
    every b, there in visits {
      if touches(board, a, b) and here.source.pin.net < there.source.pin.net {
        any join in joins { join.from == here.source and join.to == there.source }
      }
    }
  }
}

proof fn path_meets_a_join(
  board: Board,
  spots: [Spot],
  visits: Map<Hole, Visit>,
  joins: [Join],
  leg: Spot,
  path: [Hole],
  to: Hole,
) {
  require covers(board, spots, visits), has_every_meeting(board, visits, joins)
  require spots.has(leg), leads(board, path, leg.at, to)
  claim connected(board, leg.at, to) and visits.has(to)
  claim visits.get(to)?.source.pin.net == leg.pin.net or is_traced(board, joins, leg)

  if path.size > 1 {
    last = path[path.size - 2]
    path_meets_a_join(board, spots, visits, joins, leg, path[..path.size - 1], last)
    prove touches(board, last, to) and touches(board, to, last) and visits.has(to)
    copper.connected_is_transitive(board, visits[last].source.at, last, leg.at)
  }
}

proof fn every_short_is_traced(
  board: Board,
  spots: [Spot],
  visits: Map<Hole, Visit>,
  reported: Set<(Hole, Hole)>,
  joins: [Join],
) {
  require are_apart(spots), is_forest(board, spots, visits), covers(board, spots, visits)
  require every join in joins { is_real(board, spots, join) }
  require every legs in reported { has_join(joins, legs.0, legs.1) }
  require every a, _ in visits {
    every b: Hole {
      if touches(board, a, b) { is_reported(visits, reported, a, b) }
    }
  }

  claim every a in spots {
    every b in spots {
      if a.pin.net != b.pin.net and connected(board, a.at, b.at) { is_traced(board, joins, a) }
    }
  }

  prove has_every_meeting(board, visits, joins)
  prove every a in spots {
    every b in spots {
      every path: Path {
        if a.pin.net != b.pin.net and leads(board, path.holes, a.at, b.at) {
          is_traced(board, joins, a)
        }
      }
    }
  } by {
    path_meets_a_join(board, spots, visits, joins, a, path.holes, b.at)
  }
}
