// Traces each accidental join through the copper and the jumpers that cause it.
import ./board { Board }
import ./copper { Path, connected, leads, touches }
import ./hole { Hole }
import ./verdict { Spot, are_apart }

part proofs/joins

// Two legs of different nets, and the holes that lead from one to the other.
pub data Join { from: Spot, to: Spot, path: List<Hole> }

pub spec fn is_real(board: Board, spots: [Spot], join: Join) -> Bool {
  spots.has(join.from)
    and spots.has(join.to)
    and join.from.pin.net != join.to.pin.net
    and leads(board, join.path, join.from.at, join.to.at)
}

// A join runs through the copper that this leg is on, and has the leg's net at one end.
pub spec fn is_traced(board: Board, joins: [Join], leg: Spot) -> Bool {
  any join in joins {
    connected(board, leg.at, join.from.at)
      and (join.from.pin.net == leg.pin.net or join.to.pin.net == leg.pin.net)
  }
}

// How the search got to a hole from its nearest leg.
data Visit { source: Spot, previous: Hole? }

spec fn is_forest(board: Board, spots: [Spot], visits: Map<Hole, Visit>) -> Bool {
  every at, visit in visits {
    spots.has(visit.source)
      and if visit.previous is some(previous) {
        touches(board, at, previous) and visits.get(previous)?.source == visit.source
      } else {
        visit.source.at == at
      }
  }
}

// Searches outward from every leg at once. Where the searches from legs of different nets meet,
// there's a join that passes no other leg. Two legs that are joined twice are reported once.
pub fn trace_all(board: Board, spots: [Spot]) -> List<Join> {
  proved require are_apart(spots)
  claim every join in result { is_real(board, spots, join) }
  claim every a in spots {
    every b in spots {
      if a.pin.net != b.pin.net and connected(board, a.at, b.at) { is_traced(board, result, a) }
    }
  }

  visits = search(board, spots)
  var joins = List<Join>(), reported = Set<(Hole, Hole)>()
  for at, here in visits {
    invariant every join in joins { is_real(board, spots, join) }
    invariant every legs in reported { has_join(joins, legs.0, legs.1) }
    invariant every a, _ in visits {
      _rest.has(a) or every b: Hole {
        if touches(board, a, b) { is_reported(visits, reported, a, b) }
      }
    }

    spec before = reported
    around = copper.neighbors(board, at)
    for i, next in around {
      invariant every join in joins { is_real(board, spots, join) }
      invariant every legs in reported { has_join(joins, legs.0, legs.1) }
      invariant every legs in before { reported.has(legs) }
      invariant every b in around[..i] { is_reported(visits, reported, at, b) }

      there = visits[next]
      legs = (here.source.at, there.source.at)
      if here.source.pin.net < there.source.pin.net and not reported.has(legs) {
        reported.add(legs)
        joins.push(Join {
          from: here.source,
          to: there.source,
          path: meet(board, spots, visits, at, next),
        })
      }
    }
  }

  sorted = joins.sorted_by(join => (join.from.at.reading_order(), join.to.at.reading_order()))
  prove every legs in reported { has_join(sorted, legs.0, legs.1) }
  proof every_short_is_traced(board, spots, visits, reported, sorted)
  sorted
}

fn search(board: Board, spots: [Spot]) -> Map<Hole, Visit> {
  proved require are_apart(spots)
  claim is_forest(board, spots, result) and covers(board, spots, result)

  var visits = Map<Hole, Visit>(), pending = Deque<Hole>()
  for i, spot in spots {
    invariant every at, visit in visits {
      spots.has(visit.source) and visit.source.at == at and visit.previous is none
    }

    invariant every done in spots[..i] { visits.has(done.at) }
    invariant every at, visit in visits {
      pending.items().has(at) and connected(board, visit.source.at, at)
    }

    proof copper.connected_to_itself(board, spot.at)
    visits[spot.at] = Visit { source: spot, previous: none }
    pending.push_back(spot.at)
  }

  while pending.pop_front() is some(at) {
    invariant is_forest(board, spots, visits) and is_rooted(board, spots, visits)
    invariant every a, _ in visits { pending.items().has(a) or is_explored(board, visits, a) }

    source = visits[at].source
    around = copper.neighbors(board, at)
    for i, next in around {
      invariant is_forest(board, spots, visits) and visits.get(at)?.source == source
      invariant is_rooted(board, spots, visits)
      invariant every a, _ in visits {
        a == at or pending.items().has(a) or is_explored(board, visits, a)
      }

      invariant every b in around[..i] { visits.has(b) }

      if visits.has(next) { continue }
      proof copper.connected_onward(board, source.at, at)
      visits[next] = Visit { source, previous: at }
      pending.push_back(next)
    }
  }

  visits
}

// Returns the path between the legs from which two holes that touch were reached.
fn meet(board: Board, spots: [Spot], visits: Map<Hole, Visit>, a: Hole, b: Hole) -> List<Hole> {
  proved require is_forest(board, spots, visits), visits.has(a), visits.has(b), touches(board, a, b)
  claim leads(board, result, visits[a].source.at, visits[b].source.at)

  way_back(board, spots, visits, a).reversed() + way_back(board, spots, visits, b)
}

fn way_back(board: Board, spots: [Spot], visits: Map<Hole, Visit>, start: Hole) -> List<Hole> {
  proved require is_forest(board, spots, visits), visits.has(start)
  claim leads(board, result, start, visits[start].source.at)

  var path: List<Hole> = [start], at = start
  while visits[at].previous is some(previous) {
    invariant leads(board, path, start, at) and visits.get(at)?.source == visits[start].source

    path.push(previous)
    at = previous
  }

  path
}
