import ./circuit
import ./helpers { build }
import ./layout
import ./plain_plan { all_holes, facts_of }
import ./projects { random_project }

// Returns the holes that have no leg, and that a clear jumper can't cross.
fn holes_under(pieces: Str) -> Text {
  parsed = circuit.parse("board 7 5\npart U dip4\npart R resistor\npart Q transistor")
  board = build(parsed, pieces)
  survey = Survey.new(parsed, board)
  layout.names(
    all_holes(board).filter(at => not survey.site(at).is_clear and not board.occupants.has(at))
  )
}

test "a hole is under a chip's rectangle, or exactly on the line of any other piece" {
  expect holes_under("U A1 B1 B4 A4") == "A2 A3 B2 B3"
  expect holes_under("U A2 A1 D1 D2") == "B1 B2 C1 C2"
  expect holes_under(each("R A1 E7", "jumper E7 A1")) == "C4"
  expect holes_under("R A1 D5") == ""
  expect holes_under("Q A1 A3 C3") == "A2 B3"
}

test "a survey agrees with the plain model about every hole" (seed: u64) {
  project = random_project(seed, 14, 8)
  (board, facts) = (project.board, facts_of(project.circuit, project.board))
  survey = Survey.new(project.circuit, board)
  for at in all_holes(board) {
    site = survey.site(at)
    expect (site.is_bare and not board.cuts.has(at)) == facts.open.has(at)
    expect site.is_clear == facts.clear.has(at)
    beside = facts.open.filter(other => facts.groups[other] == facts.groups[at])
    match site.owner {
      :island(number) => {
        island = survey.islands.all[number]
        expect facts.net_at(at) == island.net and island.open == beside.size
        expect beside.all(other => survey.site(other).owner == site.owner)
        expect survey.open_holes[island.net]
          == facts.open.filter(other => facts.net_at(other) == island.net)
      }
      :spare(number) => expect facts.spare.has(at) and survey.spares[number] == beside
      :nobody => expect facts.net_at(at) is none and not facts.spare.has(at)
    }
  }
}
