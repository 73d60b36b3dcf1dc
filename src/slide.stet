// Slides the suggested cuts along their strips, to leave room for jumpers.
import ./board { Board }
import ./circuit { Circuit }
import ./copper { connected }
import ./hole { Hole }
import ./reach { Islands }
import ./suggest
import ./survey { Survey }
import ./verdict { Spot, spots }

// Returns empty holes to cut, in reading order.
pub fn cuts(circuit: Circuit, board: Board) -> List<Hole> {
  claim every at in result { board.has_copper(at) and not board.occupants.has(at) }

  // Copper that's already right is never cut.
  claim every at in result { suggest.is_shorted(board, spots(circuit, board), at) }

  suggested = suggest.cuts(circuit, board)
  if suggested.is_empty() { return [] }

  // Sliding a cut changes how much room two islands have, but not which legs are connected.
  survey = Survey.new(circuit, board.with_cuts(suggested))
  var islands = copy survey.islands, slid = List<Hole>()
  for start in suggested {
    invariant every at in slid {
      board.has_copper(at)
        and not board.occupants.has(at)
        and suggest.is_shorted(board, spots(circuit, board), at)
    }

    stop = best_stop(board, survey, islands, start)
    proof short_extends(board, spots(circuit, board), start, stop.at)
    for (island, holes) in stop.changes(survey, start) { islands.grow(island, holes) }
    slid.push(stop.at)
  }

  slid
}

// A hole that a cut can slide to, and the open holes that this adds on its left and on its right.
data Stop { at: Hole, left: Int = 0, right: Int = 0 }

fn Stop.changes(self, survey: Survey, start: Hole) -> List<(Size, Int)> {
  [(-1, @left), (1, @right)].filter_map(((step, holes)) => {
    :island(island) =
      survey.site(Hole { ..start, column: start.column + step }).owner else return none
    (island, holes)
  })
}

spec fn is_in_range(board: Board, start: Hole, at: Hole) -> Bool {
  board.has_copper(at) and not board.occupants.has(at) and connected(board, start, at)
}

proof fn short_extends(board: Board, legs: [Spot], from: Hole, to: Hole) {
  require suggest.is_shorted(board, legs, from), from == to or connected(board, from, to)
  claim suggest.is_shorted(board, legs, to)

  prove every leg in legs {
    connected(board, leg.at, from) == connected(board, leg.at, to)
  } by {
    copper.connected_is_transitive(board, from, to, leg.at)
  }
}

fn best_stop(board: Board, survey: Survey, islands: Islands, start: Hole) -> Stop {
  proved require board.has_copper(start)
  claim result.at == start or is_in_range(board, start, result.at)

  all = [Stop { at: start }] + stops(board, survey, start, -1) + stops(board, survey, start, 1)
  all.min_by(stop => {
    // The two sides are never of one net, so their gains add up.
    gain = stop.changes(survey, start).sum(((island, holes)) => islands.gain(island, holes))
    (-gain, (stop.at.column - start.column).abs(), stop.at.column)
  }) else panic("a cut can stay where it is")
}

// Returns the stops on one side. The copper ahead loses a hole at each, and that behind gains one.
fn stops(board: Board, survey: Survey, start: Hole, step: Int) -> List<Stop> {
  proved require board.has_copper(start), step.abs() == 1
  claim every stop in result { is_in_range(board, start, stop.at) }

  var passed = List<Stop>(), at = start, behind = 0, ahead = 0
  proof copper.connected_to_itself(board, start)
  loop {
    invariant board.has_copper(at) and connected(board, start, at)

    proof copper.connected_onward(board, start, at)
    next = Hole { ..at, column: at.column + step }
    if not board.has_copper(next) or board.occupants.has(next) { return passed }
    if survey.site(at).is_bare { behind += 1 }
    if survey.site(next).is_bare { ahead -= 1 }
    at = next
    (left, right) = if step < 0 { (ahead, behind) } else { (behind, ahead) }
    passed.push(Stop { at, left, right })
  }
}
