import graph { UnionFind }
import ./circuit
import ./helpers { Addition, build, plain_groups, random_board, tangle }
import ./layout
import ./projects { random_project }

fn report_on(pieces: Str) -> Report {
  parsed = circuit.parse(tangle)
  check(parsed, build(parsed, pieces))
}

fn gaps_of(pieces: Str) -> List<Text> {
  report_on(pieces).gaps.map(gap => "{gap.from.at} {gap.to.at}")
}

test "a missing connection runs between the nearest legs of two groups" {
  expect gaps_of("R1 A1 B1\nR2 A6 D6\nR3 C7 D7") == ["A6 C7"]
  expect gaps_of("R1 A1 B1\nR2 A6 D6\nR3 C7 D7\njumper A2 C2").is_empty()
}

fn expect_right_gaps(parsed: Circuit, board: Board) {
  (placed, numbers) = (spots(parsed, board), plain_groups(board))
  found = check(parsed, board)
  nets = Set.of(placed.map(spot => spot.pin.net))
  fragments = Set.of(placed.map(spot => (spot.pin.net, numbers[spot.at])))
  expect found.gaps.size == fragments.size - nets.size
  for gap in found.gaps {
    expect gap.from.pin.net == gap.to.pin.net and numbers[gap.from.at] != numbers[gap.to.at]
  }

  // Making those connections would leave each net in one piece.
  var merged = copy numbers
  for gap in found.gaps {
    (from, to) = (merged[gap.from.at], merged[gap.to.at])
    for _, edit number in merged {
      if number == from { number = to }
    }
  }

  expect Set.of(placed.map(spot => (spot.pin.net, merged[spot.at]))).size == nets.size
}

test "each net lacks one connection for each extra group that it's in" (additions: List<Addition>) {
  expect_right_gaps(circuit.parse(tangle), random_board(additions))
}

fn squared_distance(a: Hole, b: Hole) -> Int {
  (a.column - b.column).pow(2) + (a.row - b.row).pow(2)
}

test "no shorter missing connection would do in place of one that's shown" (seed: u64) {
  project = random_project(seed, 14, 8)
  (placed, numbers) = (spots(project.circuit, project.board), plain_groups(project.board))
  gaps = check(project.circuit, project.board).gaps
  for gap in gaps {
    // With its other connections made, the net is in two pieces.
    legs = placed.filter(spot => spot.pin.net == gap.from.pin.net)
    var pieces = UnionFind.new()
    for other in gaps.filter(other => other != gap and other.from.pin.net == gap.from.pin.net) {
      _ = pieces.union(numbers[other.from.at], numbers[other.to.at])
    }

    for a in legs {
      for b in legs {
        if pieces.find(numbers[a.at]) == pieces.find(numbers[b.at]) { continue }
        expect squared_distance(a.at, b.at) >= squared_distance(gap.from.at, gap.to.at)
      }
    }
  }
}

fn traces_of(pieces: Str) -> List<Text> {
  report_on(pieces).joins.map(join => layout.names(join.path))
}

test "a join is traced along the strips and through a jumper" {
  expect traces_of("R1 A1 C4\njumper A3 C2") == ["A1 A2 A3 C2 C3 C4"]
  expect traces_of("R1 A1 C4\njumper A3 C2\ncut C3").is_empty()
}

test "a leg between two of another net makes two joins" {
  expect traces_of("R1 A1 A3\nR2 A6 B1") == ["A1 A2 A3", "A6 A5 A4 A3"]
}

fn expect_right_joins(parsed: Circuit, board: Board) {
  (placed, numbers) = (spots(parsed, board), plain_groups(board))
  found = check(parsed, board)
  for a in placed {
    is_shorted = placed.any(b => a.pin.net != b.pin.net and numbers[a.at] == numbers[b.at])
    is_traced = found.joins.any(
      join => numbers[join.from.at] == numbers[a.at]
        and (join.from.pin.net == a.pin.net or join.to.pin.net == a.pin.net)
    )
    expect is_traced == is_shorted
  }

  expect found.is_finished
    == (placed.size == parsed.pins.size and found.gaps.is_empty() and found.joins.is_empty())
}

test "every group that mixes nets is traced, and a board with no problem is finished" (
  additions: List<Addition>,
) {
  expect_right_joins(circuit.parse(tangle), random_board(additions))
}

test "the problems are right on larger boards, with parts of every shape" (seed: u64) {
  project = random_project(seed, 14, 8)
  expect_right_gaps(project.circuit, project.board)
  expect_right_joins(project.circuit, project.board)
}
