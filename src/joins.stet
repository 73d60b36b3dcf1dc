// Traces each accidental join through the copper and the jumpers that cause it.
import ./board { Board }
import ./copper { leads, touches }
import ./hole { Hole }
import ./verdict { Spot }

// Two legs of different nets, and the holes that lead from one to the other.
pub data Join { from: Spot, to: Spot, path: List<Hole> }

pub spec fn is_real(board: Board, spots: [Spot], join: Join) -> Bool {
  spots.has(join.from)
    and spots.has(join.to)
    and join.from.pin.net != join.to.pin.net
    and leads(board, join.path, join.from.at, join.to.at)
}

// How the search got to a hole from its nearest leg.
data Visit { source: Spot, previous: Hole? }

spec fn is_forest(board: Board, spots: [Spot], visits: Map<Hole, Visit>) -> Bool {
  every at, visit in visits {
    spots.has(visit.source)
      and if visit.previous is some(previous) {
        touches(board, at, previous) and visits.get(previous)?.source == visit.source
      } else {
        visit.source.at == at
      }
  }
}

// Searches outward from every leg at once. Where the searches from legs of different nets meet,
// there's a join that passes no other leg. Two legs that are joined twice are reported once.
pub fn trace_all(board: Board, spots: [Spot]) -> List<Join> {
  claim every join in result { is_real(board, spots, join) }

  visits = search(board, spots)
  var joins = List<Join>(), reported = Set<(Hole, Hole)>()
  for at, here in visits {
    invariant every join in joins { is_real(board, spots, join) }

    for next in copper.neighbors(board, at) {
      there = visits[next]
      legs = (here.source.at, there.source.at)
      if here.source.pin.net < there.source.pin.net and not reported.has(legs) {
        reported.add(legs)
        joins.push(Join {
          from: here.source,
          to: there.source,
          path: meet(board, spots, visits, at, next),
        })
      }
    }
  }

  joins.sorted_by(join => (join.from.at.reading_order(), join.to.at.reading_order()))
}

fn search(board: Board, spots: [Spot]) -> Map<Hole, Visit> {
  claim is_forest(board, spots, result)

  var visits = Map<Hole, Visit>(), pending = Deque<Hole>()
  for spot in spots {
    invariant every at, visit in visits {
      spots.has(visit.source) and visit.source.at == at and visit.previous is none
    }

    visits[spot.at] = Visit { source: spot, previous: none }
    pending.push_back(spot.at)
  }

  while pending.pop_front() is some(at) {
    invariant is_forest(board, spots, visits)

    source = visits[at].source
    for next in copper.neighbors(board, at) {
      invariant is_forest(board, spots, visits) and visits.get(at)?.source == source

      if visits.has(next) { continue }
      visits[next] = Visit { source, previous: at }
      pending.push_back(next)
    }
  }

  visits
}

// Returns the path between the legs from which two holes that touch were reached.
fn meet(board: Board, spots: [Spot], visits: Map<Hole, Visit>, a: Hole, b: Hole) -> List<Hole> {
  proved require is_forest(board, spots, visits), visits.has(a), visits.has(b), touches(board, a, b)
  claim leads(board, result, visits[a].source.at, visits[b].source.at)

  way_back(board, spots, visits, a).reversed() + way_back(board, spots, visits, b)
}

fn way_back(board: Board, spots: [Spot], visits: Map<Hole, Visit>, start: Hole) -> List<Hole> {
  proved require is_forest(board, spots, visits), visits.has(start)
  claim leads(board, result, start, visits[start].source.at)

  var path: List<Hole> = [start], at = start
  while visits[at].previous is some(previous) {
    invariant leads(board, path, start, at) and visits.get(at)?.source == visits[start].source

    path.push(previous)
    at = previous
  }

  path
}
