import ./circuit
import ./helpers { Addition, build, plain_groups, random_board, tangle }

fn report_on(pieces: Str) -> Report {
  parsed = circuit.parse(tangle)
  check(parsed, build(parsed, pieces))
}

fn gaps_of(pieces: Str) -> List<Text> {
  report_on(pieces).gaps.map(gap => "{gap.from.at} {gap.to.at}")
}

test "a missing connection runs between the nearest legs of two groups" {
  expect gaps_of("R1 A1 B1\nR2 A6 D6\nR3 C7 D7") == ["A6 C7"]
  expect gaps_of("R1 A1 B1\nR2 A6 D6\nR3 C7 D7\njumper A2 C2").is_empty()
}

test "each net lacks one connection for each extra group that it's in" (additions: List<Addition>) {
  (parsed, board) = (circuit.parse(tangle), random_board(additions))
  (placed, numbers) = (spots(parsed, board), plain_groups(board))
  found = check(parsed, board)
  nets = Set.of(placed.map(spot => spot.pin.net))
  fragments = Set.of(placed.map(spot => (spot.pin.net, numbers[spot.at])))
  expect found.gaps.size == fragments.size - nets.size
  for gap in found.gaps {
    expect gap.from.pin.net == gap.to.pin.net and numbers[gap.from.at] != numbers[gap.to.at]
  }
}
